import cli
import io
import ./manifest

// Lists the bundles in a source folder, with the most important first.
data Options { source: cli.File }

Options is cli.Cli { source as "SOURCE" }

fn main() -> u8 {
  options = cli.read<Options>("copy-before") catch e { return cli.report(e) }
  for bundle in manifest.parse(io.read("{options.source.path()}/bundles.json")) {
    Console.print("{bundle.subject()}")
  }

  0
}
