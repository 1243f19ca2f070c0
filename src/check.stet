// copy-before --check FOLDER
import io
import printf
import ./folders/delivered
import ./reading { Finding, Reading }

const piece_size = 1 << 20

// Prints a line for each bundle's folder, and returns whether there are some and all are right.
pub fn check_all(outgoing: io.Folder) -> Bool {
  names = delivered.editions_in(outgoing).map(edition => edition.folder_name()).sorted()
  var right = 0
  for name in names {
    finding = check(outgoing, name)
    if finding is :right { right += 1 }
    print("{name}: {finding}.")
  }

  print("{right} of {names.size} ok.")
  right > 0 and right == names.size
}

fn check(outgoing: io.Folder, folder: Str) -> Finding {
  var reading = Reading.new()
  loop {
    finding = reading.advance(
      piece_size,
      request => delivered.answer(outgoing, folder, request),
    ) catch _ {
      panic("nothing interrupts a check")
    }

    if finding is some(it) { return it }
  }
}

// The exit code gives the result even if nobody is reading.
fn print(line: Str) {
  io.write_stdout("{printf.replace_control_chars(line)}\n") catch _ {}
}
