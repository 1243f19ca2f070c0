// The time and the room that are kept for the final note, and for tidying up after it.
import system { FakeStdout }
import ../link { Link, essential, link, optional, summary }
import ../note
import ../progress { Audience, StandardOutput }
import ../samples { edition }
import ../session {
  Load, ModestSync, QuickSync, Speed, full, has_one_for_each_subject, healthy, run_minute, stalled,
  storage_at, with_folders,
}

with Stdout = FakeStdout.new(), Audience = StandardOutput.new(is_terminal: false)

type SlowSync = Int where 100 <= it <= 4000   // in ms
type Recovery = Int where 0 <= it <= 40       // in seconds
type ListingTime = Int where 0 <= it <= 8000  // in ms
type AnySpeed = Int where 1 <= it <= 5000
type AnySync = Int where 1 <= it <= 7000      // in ms
type Change = Int where 0 <= it <= 4500       // in hundredths of a second
type ReadingSync = Int where 1 <= it <= 4000  // in ms

// Returns when a change has shown, which is in the first call at the new pace. A fall in speed only
// shows in a write of some size, and quicker syncs can hide it in any of them.
fn Link.change_shown(self, change: Duration, is_slower: Bool, has_quicker_syncs: Bool) -> Duration {
  calls = @calls.filter(call => call.start >= change)
  writes = calls.filter(call => is_slower and call.bytes > 4096)
  write = if has_quicker_syncs { writes.last() } else { writes.first() }
  (write else calls.first() else @calls.last())?.end else 0s
}

fn expect_tidy(load: Load, sync: Duration, change: Duration) {
  (_, after) = run_minute(load.bundles(), Link { ..healthy(), syncs: [(0s, 30ms), (change, sync)] })
  expect after.has_final_note() and not after.is_open
  expect has_one_for_each_subject(after.present)
}

test "when slow syncs get better, the time kept for the note is given back" (
  load: Load,
  sync: SlowSync,
  recovery: Recovery,
) {
  storage = Link { ..healthy(), syncs: [(0s, 1ms * sync), (1s * recovery, 30ms)] }
  (_, after) = run_minute(load.bundles(), storage)
  expect after.copied_until >= 56s and after.has_final_note() and not after.is_open
}

test "the final note is saved when syncs have become slow" {
  storage = Link { ..healthy(), syncs: [(0s, 30ms), (20s, each(600ms, 1s))] }
  (outcome, after) = run_minute([essential("a", 1000), optional("b", 20_000)], storage)
  expect outcome is :essentials_delivered and not after.is_open
  expect summary(after.present) == "a full"
  expect after.note.contains("- b forecast for 2027-03-02: not enough time.")
}

test "the final note is saved when syncs take a third of the last fifteen seconds" {
  storage = Link { ..healthy(), syncs: [(0s, 30ms), (44s + 100ms * each(0..=10), 4.7s)] }
  (outcome, after) = run_minute(Load.one_file.bundles(), storage)
  expect outcome is :essentials_delivered and after.has_final_note()
}

// The note takes two syncs, and a bundle that has just appeared needs one before it. Where syncs
// were slow already, a publish may make its other three before it's seen to be late.
test "after any change of pace, the final note is saved if there's time once the change has shown" (
  load: Load,
  before: (AnySpeed, SlowSync?),
  later: (AnySpeed, AnySync),
  change: Change,
  syncs_folders: Bool,
) {
  storage = Link {
    ..link([(0s, Int(before.0)), (10ms * change, Int(later.0))]),
    syncs: [(0s, 1ms * (before.1 else 30)), (10ms * change, 1ms * later.1)],
    syncs_folders,
  }

  (outcome, after) = run_minute(load.bundles(), storage)
  syncs = if before.1 is none { 3 } else { 6 }
  size = note.provisional(Clock.now(), load.bundles()).size
  note_time = 1ms * later.1 * syncs + 1ms * size / later.0
  shown = after.change_shown(10ms * change, later.0 < before.0, later.1 < (before.1 else 30))
  if max(shown, 45s) + note_time <= 59.5s {
    expect outcome is not :no_final_note(_) and after.has_final_note()
  }
}

// The drawn test found these, where a change in one of the two costs looks like one in the other.
test "the final note is saved when the speed and the syncs change together" {
  (load, change, before, later, syncs_folders) = each(
    (Load.one_file, 17.14s, (2047, 3421ms), (2, 1ms), true),
    (Load.one_file, 11.95s, (16, 2405ms), (2, 1ms), false),
    (Load.small_bundles, 6.56s, (16, 2023ms), (4, 3101ms), true),
    (Load.one_file, 16.29s, (1, 1917ms), (10, 832ms), true),
    (Load.one_file, 19.35s, (2, 2769ms), (10, 1076ms), true),
    (Load.one_file, 20.97s, (4, 30ms), (1012, 2891ms), true),
  )
  storage = Link {
    ..link([(0s, before.0), (change, later.0)]),
    syncs: [(0s, before.1), (change, later.1)],
    syncs_folders,
  }

  expect run_minute(load.bundles(), storage).0 is :essentials_delivered
}

test "the final note is saved when the folder takes seconds to list" {
  (outcome, after) = run_minute(Load.one_file.bundles(), Link { ..healthy(), listing_time: 4s })
  expect outcome is :essentials_delivered and after.has_final_note()
}

// No time should be kept beyond the two listings that follow the copying, and the usual reserve.
test "on steady storage, however long a listing takes, there's time for the note and to tidy up" (
  load: Load,
  listing: ListingTime,
  sync: QuickSync,
) {
  storage = Link { ..healthy(), syncs: [(0s, 1ms * sync)], listing_time: 1ms * listing }
  (outcome, after) = run_minute(load.bundles(), storage)
  expect outcome is not :no_final_note(_) and after.has_final_note() and not after.is_open
  expect after.copied_until >= 56s - 2ms * listing - 15ms * sync
}

test "no piece is begun that would hold up the note" {
  speed = each(1, 2, 5, 10)
  (outcome, after) = run_minute([optional("a", 1000)], storage_at([(0s, speed)]))
  expect outcome is :essentials_delivered and not after.is_open and after.copied_until >= 50s
}

test "no piece holds up the note when the syncs turn out quicker than a slow probe made them look" {
  storage = Link {
    ..link([(0s, 1), (12.43s, 2)]),
    syncs: [(0s, 1417ms), (12.43s, 1112ms)],
    syncs_folders: false,
  }

  (outcome, after) = run_minute(Load.one_file.bundles(), storage)
  expect outcome is :essentials_omitted and after.has_final_note()
}

test "however syncs slow down during a reading, the final note is saved" (
  sync: ReadingSync,
  change: Change,
  speed: Speed,
) {
  link = Link {
    ..storage_at([(0s, min(speed, 300))]),
    syncs: [(0s, 30ms), (10ms * change, 1ms * sync)],
  }

  (outcome, _) = run_minute([essential("a", 1)], with_folders(link, [(full("a"), 20_000, :sound)]))
  expect outcome is :essentials_delivered
}

test "no piece of a reading holds up the note" {
  storage = with_folders(storage_at([(0s, each(1, 2, 5, 10))]), [(full("a"), 1000, :sound)])
  (outcome, after) = run_minute([essential("a", 1000), optional("b", each(1, 30))], storage)
  expect outcome is :essentials_delivered and not after.is_open
}

test "with syncs of up to a second, there's time to tidy up too" (
  load: Load,
  sync: ModestSync,
  change: Change,
) {
  expect_tidy(load, 1ms * sync, 10ms * change)
}

test "there's time to tidy up when the copying has gone on after slower syncs cut a removal short" {
  expect_tidy(:upgrades, 788ms, 37.54s)
  expect_tidy(:upgrades, 651ms, 43.43s)
  expect_tidy(:upgrades, 950ms, 30.69s)
}

test "the final note has room when the storage fills up after a stall" {
  storage = Link { ..stalled(20s, 30s), capacity: 250_000 }
  (outcome, after) = run_minute(List.filled_by(260, i => optional("b{i}", 1)), storage)
  expect after.notes.count(text => text.contains("Bundles here")) == 2
  expect outcome is :essentials_delivered and after.note.contains("not enough room")
}

test "the final note has the room and the time to name every incomplete folder" {
  incomplete = List.filled_by(100, i => edition("a", 7 + i, :full))
  (storage, bundles) = each(
    (Link { ..healthy(), capacity: 30_000 }, List.filled_by(30, i => optional("b{i}", 1))),
    (Link { ..stalled(1s, 30s), capacity: 30_000 }, List.filled_by(30, i => optional("b{i}", 1))),
    (storage_at([(0s, 2)]), List.filled(1, optional("b", 1000))),
  )
  (outcome, _) = run_minute([essential("a", 1)] + bundles, Link { ..storage, incomplete })
  expect outcome is :essentials_delivered
}
