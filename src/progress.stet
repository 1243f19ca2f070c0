// The running commentary for the adviser.
import exec
import io
import net
import printf
import tasks
import unix

const patience = 20ms
const rest_time = 1s

// What's known about standard output.
pub port Audience {
  terminal() -> net.ConnId?
  is_away() -> Bool
  mark_away()
}

pub shared type StandardOutput {
  stream: net.ConnId?,  // if it's a terminal
  away_until: MonotonicTime = MonotonicTime.distant_past(),
}

pub fn StandardOutput.new(is_terminal: Bool) -> StandardOutput {
  if is_terminal and Exec.standard_stream(:output) is :ok(stream) {
    return StandardOutput { stream }
  }

  StandardOutput { stream: none }
}

pub StandardOutput is Audience {
  // A write to one that has hung up would count as a failure of the program, by this route.
  fn terminal(self) -> net.ConnId? {
    if @stream is not none and Terminal.is_terminal(:output) { @stream } else { none }
  }

  fn is_away(self) -> Bool { Clock.monotonic() < @away_until }
  fn mark_away(edit self) { @away_until = Clock.monotonic() + rest_time }
}

// A line that nobody is reading is dropped, and so are those that follow it for a while, since
// their waits mustn't add up and take the time for copying.
pub fn say(line: Str) {
  if Audience.is_away() { return }
  text = "{printf.replace_control_chars(line)}\n"
  is_read = tasks.limit_waits(patience, () => print(text))
  if not is_read and not tasks.is_canceled() { Audience.mark_away() }
}

// Returns whether it was all taken. A terminal may take part of a line, which `write_stdout` would
// wait two more seconds to finish, and then count as a failure of the program.
fn print(text: Str) -> Bool {
  terminal = Audience.terminal() else {
    io.write_stdout(text) catch _ { return false }
    return true
  }

  var rest: [u8] = text
  loop {
    :sent(size) = Net.write_some(terminal, rest) else return false
    rest = rest[size..]
    if rest.is_empty() { return true }
    if tasks.sleep(1ms) is not :woke { return false }
  }
}

// Prints the run's last line, to standard error. Nor may that hold it past its deadline.
pub fn complain(line: Str) {
  text = printf.replace_control_chars(line)
  :ok(stream) = Exec.standard_stream(:error) else return io.print_error(text)
  _ = tasks.limit_waits(patience, () => Net.write(stream, "{text}\n"))
}

// The runtime would wait at the exit for someone to read its own warnings.
pub fn close_standard_error() {
  if Exec.standard_stream(:error) is :ok(stream) { Net.close(stream.into_owner()) }
}
