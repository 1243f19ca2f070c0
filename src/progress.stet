// The running commentary for the adviser.
import io
import printf
import tasks

// A line that nobody is reading is dropped, since it mustn't use up the time for copying.
pub fn say(line: Str) {
  text = "{printf.replace_control_chars(line)}\n"
  tasks.limit_waits(20ms, () => io.write_stdout(text)) catch _ {}
}
