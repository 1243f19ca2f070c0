// What's sent when the storage is short of room, and what's removed to make some.
import system { FakeStdout }
import ../link { Link, essential, optional, summary }
import ../manifest { Bundle }
import ../progress { Audience, StandardOutput }
import ../samples { edition }
import ../session { Brief, Modest, Slack, healthy, issued_at, run_minute, six_camps, stalled }

with Stdout = FakeStdout.new(), Audience = StandardOutput.new(is_terminal: false)

type Extra = Int where 0 <= it <= 800  // in kB
type Failures = Int where 0 <= it <= 2

// An older forecast for b takes up all but 100 kB.
fn nearly_full(take storage: Link) -> Link {
  older = edition("b", 2, :full)
  Link {
    ..storage,
    capacity: 1_100_000,
    present: [older],
    sizes: Map.of_pairs([(older, 1_000_000)]),
  }
}

// A run was killed before it could remove z's older forecast.
fn after_a_kill(capacity: Int) -> Link {
  older = edition("z", 2, :full)
  Link {
    ..healthy(),
    capacity,
    present: [older, edition("z", 6, :full)],
    sizes: Map.of_pairs([(older, 1_000_000)]),
  }
}

test "where there's room for the full version but not for both, the full one goes" {
  (_, after) = run_minute([essential("a", 950, 100)], Link { ..healthy(), capacity: 1_000_000 })
  expect summary(after.present) == "a full"
}

test "a version that the storage reports no room for doesn't take the time of one that fits" {
  (bundles, delivered) = each(
    ([essential("a", 5000), essential("b", 3000)], "b full"),
    ([essential("a", 5000, 10), optional("b", 3000)], "a reduced, b full"),
    ([optional("a", 5000), optional("b", 3000)], "b full"),
  )
  (_, after) = run_minute(bundles, Link { ..healthy(), capacity: 4_000_000 })
  expect summary(after.present) == delivered
}

test "an optional full version doesn't take the room that another optional bundle needs" {
  bundles = [optional("a", 950, 100), optional("b", 100)]
  (_, after) = run_minute(bundles, Link { ..healthy(), capacity: 1_000_000 })
  expect summary(after.present) == "a reduced, b full"
}

test "where there's time for everything and room for the reduced versions, every bundle arrives" (
  sizes: [(Brief, Extra); 4],
  are_essential: Bool,
  spare: Extra,
) {
  bundles = List.filled_by(4, i => {
    Bundle { ..optional("p{i}", sizes[i].0 + sizes[i].1, sizes[i].0), essential: are_essential }
  })

  capacity = 1000 * (sizes.sum(size => size.0) + spare + 2)  // The notes take under 2 kB.
  (_, after) = run_minute(bundles, Link { ..healthy(), capacity })
  expect after.note.contains("Nothing was omitted.")
}

test "no more time goes on a version that still has no room, whatever the storage reports" {
  bundles = [essential("a", 1200), optional("b", 50), optional("c", 20)]
  (_, after) =
    run_minute(bundles, Link { ..nearly_full(healthy()), unusable_room: each(0, 1 << 40) })
  expect summary(after.worked_on) == "a full, b full, c full"
  expect after.note.contains("- ESSENTIAL a forecast for 2027-03-02: not enough room.")
}

// Each older issue holds 1 MB, and 100 kB is free.
test "an essential bundle that's short of room gets it in its turn, and no more is removed" {
  var bundles = six_camps()
  bundles[2] = essential("camp-3", 500)
  older = issued_at(2, bundles)
  sizes = Map.of(older, edition => (edition, 1_000_000))
  unusable_room = each(0, 1 << 40)
  storage = Link { ..healthy(), present: older, sizes, capacity: 6_100_000, unusable_room }
  (_, after) = run_minute(bundles, storage)
  expect after.published == issued_at(6, bundles)
  expect after.present_at_removal.map(present => present.count(it => not older.has(it)))
    == [2, 6, 6, 6, 6, 6]
}

test "only as many outdated folders go as the first note needs, while an essential bundle waits" {
  older = [edition("y", 2, :full), edition("z", 2, :full)]
  storage = Link {
    ..healthy(),
    present: older + [edition("y", 6, :full), edition("z", 6, :full)],
    sizes: Map.of(older, edition => (edition, 1_000_000)),
    capacity: 2_000_000,
  }

  (_, after) = run_minute([essential("a", 100)], storage)
  expect after.present_at_start[0].size == 3 and after.present.size == 3
}

test "an essential bundle that had no room is waiting again once an older forecast has made some" {
  bundles = [essential("a", 200), optional("b", 50), optional("c", 20)]
  (outcome, after) = run_minute(bundles, nearly_full(healthy()))
  expect outcome is :essentials_delivered
  expect summary(after.worked_on) == "a full, b full, a full, c full"
}

test "wherever a stall comes, optional material doesn't take the room that a removal has made" {
  bundles = [essential("a", 200), each(essential("b", 50), optional("b", 50)), optional("c", 20)]
  from = 100ms * each(0..30)
  (_, after) = run_minute(bundles, nearly_full(stalled(from, from + each(20s, 35s))))
  first_optional = after.worked_on.find(edition("c", 6, :full)) else panic("there's time for it")
  present = after.present_at_start[first_optional]

  // Just after a stall, c may fit where an optional b doesn't seem to. No room has been made then.
  if bundles[1].essential or present.has(edition("b", 6, :full)) {
    expect present.has(edition("a", 6, :full))
  }
}

test "an essential bundle gets the room of an outdated forecast that a killed run left" {
  storage = after_a_kill(each(1_100_000, 1_000_000))
  (outcome, after) = run_minute([essential("a", 200), optional("c", 20)], storage)
  expect outcome is :essentials_delivered and summary(after.worked_on) == "a full, c full"
}

test "an essential bundle gets the room of an outdated forecast whose removal failed at first" {
  bundles = [essential("a", 200), optional("b", 50), optional("c", 20)]
  (outcome, _) = run_minute(bundles, Link { ..nearly_full(healthy()), failing_removals: 1 })
  expect outcome is :essentials_delivered
}

// Files take up whole blocks, so a version may not fit in room that's reported to be enough.
test "an essential bundle gets the room that a removal makes, even if there seemed to be enough" {
  bundles = [essential("a", 101), optional("b", 50), optional("c", 20)]
  (outcome, _) = run_minute(bundles, Link { ..nearly_full(healthy()), unusable_room: 4096 })
  expect outcome is :essentials_delivered
}

// Each outdated forecast holds more room than all the bundles need.
test "no essential bundle is omitted for room that an outdated forecast holds" (
  size: Modest,
  free: Slack,
  unusable: Slack,
  failures: Failures,
  is_left_over: Bool,
) {
  var storage = if is_left_over { after_a_kill(1_000_000) } else { nearly_full(healthy()) }
  storage.capacity += 1000 * free
  (storage.unusable_room, storage.failing_removals) = (1000 * unusable, Int(failures))

  bundles = [essential("a", size), optional("b", 1), optional("c", 20)]
  (outcome, _) = run_minute(bundles, storage)
  expect outcome is :essentials_delivered
}
