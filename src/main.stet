import cli
import io
import ./forecast { Edition }

// Lists the forecasts in an outgoing folder.
data Options { outgoing: cli.File }

Options is cli.Cli { outgoing as "OUTGOING" }

fn main() -> u8 {
  options = cli.read<Options>("copy-before") catch e { return cli.report(e) }
  for name in io.list_names(options.outgoing.path()) {
    if Edition.from_folder_name(name) is some(edition) { Console.print("{edition.subject}") }
  }

  0
}
