// An earlier run's unfinished copies only get time that nothing else can use, unless their room is
// wanted.
import system { FakeStdout }
import ../link { Link, essential, optional, summary }
import ../manifest { Bundle }
import ../progress { Audience, StandardOutput }
import ../session { Brief, Kilobytes, Modest, QuickSync, Slack, healthy, run_minute }

with Stdout = FakeStdout.new(), Audience = StandardOutput.new(is_terminal: false)

type Tiles = Int where 0 <= it <= 5000
type RemovalTime = Int where 0 <= it <= 1500  // in ms

test "with room to spare, leftovers cost no version that fits, nor the note or the exit code" (
  camps: [(Bool, Kilobytes, Brief?); 3],
  leftovers: Tiles,
  removal: RemovalTime,
  sync: QuickSync,
) {
  bundles = List.filled_by(3, i => {
    Bundle { ..optional("p{i}", camps[i].1, camps[i].2), essential: camps[i].0 }
  })

  clean = Link { ..healthy(), syncs: [(0s, 1ms * sync)], removal_time: 1ms * removal }
  (plain_outcome, plain) = run_minute(bundles, clean)
  (outcome, after) = run_minute(bundles, Link { ..clean, start: Clock.monotonic(), leftovers })
  expect after.published == plain.published and outcome == plain_outcome
  expect after.has_final_note() and not after.is_open
  if after.published_at_clearing is some(before) { expect before == after.published }
}

test "leftovers get the time that a hopeless bundle would have had" {
  storage = Link { ..healthy(), leftovers: 1000, removal_time: 20ms }
  (_, after) = run_minute([essential("a", 100), optional("b", 90_000)], storage)
  expect after.leftovers == 0 and after.copied_until >= 55s
}

// They fill all but `free` kB, and would take 100 s to clear.
test "leftovers give up the room that an essential bundle needs, and little more, while it waits" (
  size: Modest,
  free: Slack,
  is_room_reported: Bool,
) {
  storage = Link {
    ..healthy(),
    leftovers: 5000,
    removal_time: 20ms,
    capacity: 10_000_000 + 1000 * free,
    unusable_room: if is_room_reported { 0 } else { 1 << 40 },
  }

  (outcome, after) = run_minute([essential("a", size), optional("b", 1)], storage)
  expect outcome is :essentials_delivered and summary(after.published) == "a full, b full"
  expect after.copied_until < 9s
}
