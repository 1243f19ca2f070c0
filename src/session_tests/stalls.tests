// A stall costs only its own length, and leaves a true note.
import system { FakeStdout }
import ../link { Link, essential, optional, summary }
import ../progress { Audience, StandardOutput }
import ../session { Load, healthy, run_minute, stalled, storage_at }

with Stdout = FakeStdout.new(), Audience = StandardOutput.new(is_terminal: false)

// A time in the first 48 seconds, in hundredths.
type Early = Int where 0 <= it <= 4800

test "an essential bundle arrives after a stall at the start" {
  (outcome, after) = run_minute([essential("a", 3000)], stalled(0s, 8s))
  expect outcome is :essentials_delivered and after.note.contains("Nothing was omitted.")
  expect summary(after.present) == "a full"
}

test "a stall at the start doesn't end the copying early" {
  bundles = [essential("a", 3000), optional("b", 1000), optional("c", 5000)]
  (outcome, after) = run_minute(bundles, stalled(0s, 8s))
  expect outcome is :essentials_delivered and summary(after.present) == "a full, b full"
  expect after.note.contains("- c forecast for 2027-03-02: not enough time.")
  expect after.copied_until >= 55s
}

test "wherever a stall comes, the copying goes on as late as without it" (
  load: Load,
  one: Early,
  other: Early,
) {
  (_, plain) = run_minute(load.bundles(), healthy())
  (_, after) = run_minute(load.bundles(), stalled(10ms * min(one, other), 10ms * max(one, other)))
  expect (after.copied_until - plain.copied_until).abs() <= 2s
  expect after.has_final_note() and not after.is_open
}

// The first bundle takes all but three seconds of what's left, and the others would fit in its
// place.
test "wherever a stall comes, it costs only its own length" (one: Early, other: Early) {
  (from, until) = (10ms * min(one, other), 10ms * max(one, other))
  size = (54s - (until - from)).ms() * 92 / 1000
  bundles = [essential("a", size), essential("b", size - 100), optional("c", 20)]
  (_, after) = run_minute(bundles, stalled(from, until))
  expect summary(after.published).starts_with("a full")
  for index, edition in after.worked_on {
    if edition.subject.place == "c" { expect not after.present_at_start[index].is_empty() }
  }
}

test "a failure just after a stall doesn't end the copying" {
  failure = 38s + 30ms * each(0..20)
  storage = Link { ..stalled(30s, 38s), outage: (failure, failure + 100ms) }
  (_, after) = run_minute(Load.one_file.bundles(), storage)
  expect after.copied_until >= 55s
}

test "if the storage dies after a stall has passed, the provisional note is the one that stays" {
  storage = storage_at([(0s, 100), (30s, 0), (38s, 100), (50s, 0)])
  (outcome, after) = run_minute(Load.one_file.bundles(), storage)
  expect after.calls.any(call => call.bytes > 4096 and 49s < call.end < 50s)
  expect outcome is :no_final_note(_) and after.note.contains("Copying did not finish.")
}

// The stalled call ends the copying, so the run goes through a final note and then resumes.
test "wherever the storage dies after a stall, the run ends on time with a true note" {
  (_, survived) = run_minute(Load.one_file.bundles(), stalled(30s, 38s))
  expect survived.notes.count(text => text.contains("Bundles here")) == 2

  for call in survived.calls.filter(call => call.start >= 38s) {
    for death in [call.start, call.end] {
      _ = run_minute(
        Load.one_file.bundles(),
        storage_at([(0s, 100), (30s, 0), (38s, 100), (death, 0)]),
      )
    }
  }
}

// The stall comes after the move, in the fifth sync of a folder, which makes the move safe.
test "a bundle whose move was cut off, but went through, isn't reported as omitted" {
  (_, plain) = run_minute([essential("a", 100)], healthy())
  move = plain.calls.filter(call => call.bytes == 0)[4].start
  (outcome, after) = run_minute([essential("a", 100)], stalled(move + 1ms, each(20s, 59s)))
  expect outcome is :essentials_delivered and summary(after.present) == "a full"
  expect after.notes.all(text => not text.contains("OMITTED"))
}

test "a bundle that's slow to publish, on storage that isn't slow, still arrives" {
  (_, after) = run_minute([essential("a", 100)], Link { ..healthy(), checking_time: 15s })
  expect summary(after.present) == "a full" and after.note.contains("Nothing was omitted.")

  // It couldn't know that the storage wasn't slow, so it cut the first try short for the note.
  expect after.notes.count(text => text.contains("Bundles here")) == 2
}
