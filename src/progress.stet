// The running commentary for the adviser.
import exec
import io
import net
import printf
import tasks

const patience = 20ms

// A line that nobody is reading is dropped, since it mustn't use up the time for copying.
pub fn say(line: Str) {
  text = "{printf.replace_control_chars(line)}\n"
  tasks.limit_waits(patience, () => io.write_stdout(text)) catch _ {}
}

// Prints the run's last line, to standard error. Nor may that hold it past its deadline.
pub fn complain(line: Str) {
  text = printf.replace_control_chars(line)
  :ok(stream) = Exec.standard_stream(:error) else return io.print_error(text)
  _ = tasks.limit_waits(patience, () => Net.write(stream, "{text}\n"))
}
