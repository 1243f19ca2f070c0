import system { FakeStdout }
import ./link { Link, essential, link }
import ./progress { Audience, StandardOutput }
import ./samples { edition }

with Stdout = FakeStdout.new(), Audience = StandardOutput.new(is_terminal: false)

fn storage_with(whole: [Edition], incomplete: [Edition] = []) -> Link {
  Link { ..link([(0s, 100)]), present: copy whole, incomplete: copy incomplete, looking_time: 1s }
}

// Only k2 is in the list.
fn taken_of(storage: Link) -> Inventory {
  var inventory = Inventory.new([essential("k2", 1)])
  inventory.update(storage, storage.present + storage.incomplete)
  inventory
}

// Returns one that has just those folders, and knows that of each.
pub fn knowing(facts: Map<Edition, Facts>) -> Inventory {
  Inventory { listed: Set(), folders: facts.keys().group_by(edition => edition.subject), facts }
}

fn Inventory.remove_all(edit self, edit storage: Link) {
  while @remove_next(edit storage) is not none {}
}

test "each of a listed subject's folders is looked into once, and no others are" {
  (whole, empty) = (edition("k2", 5, :full), edition("k2", 6, :full))
  storage = storage_with([whole, edition("z", 5, :full)], [empty, edition("z", 6, :full)])
  var inventory = taken_of(storage)
  inventory.update(storage, storage.present + storage.incomplete)
  expect inventory.in_view(whole.subject) == [whole, empty]
  expect inventory.facts == Map.of_pairs([
    (whole, Facts { look: :without_checksums }),
    (empty, Facts { look: :incomplete }),
  ])
  expect storage.now() == 2s
}

test "nothing is removed for a folder that has been emptied since it was looked into" {
  (older, newer) = (edition("k2", 5, :full), edition("k2", 6, :full))
  var storage = storage_with([older, newer])
  var inventory = taken_of(storage)
  (storage.present, storage.incomplete) = ([older], [newer])
  inventory.remove_all(edit storage)
  expect storage.present == [older] and storage.incomplete == [newer]
}

test "a full version that has become whole since it was looked into stays" {
  (reduced, full) = (edition("k2", 6, :reduced), edition("k2", 6, :full))
  var storage = storage_with([reduced], [full])
  var inventory = taken_of(storage)
  (storage.present, storage.incomplete) = ([reduced, full], [])
  inventory.remove_all(edit storage)
  expect storage.present == [full]
}

test "a removal that has failed three times lets the others go on, and can be tried again" {
  place = each("k2", "z")
  editions = List.filled_by(3, hour => edition(place, hour, :full))
  var storage = Link { ..storage_with(editions), looking_time: 0s, failing_removals: 3 }
  var inventory = taken_of(storage)
  inventory.remove_all(edit storage)
  expect storage.present == [editions[0], editions[2]]

  inventory.retry_failed_removals()
  inventory.remove_all(edit storage)
  expect storage.present == [editions[2]]
}

test "a past day's removal can be tried again however often it has failed" {
  (older, newer) = (edition("z", 5, :full), edition("z", 6, :full))
  var storage = Link { ..storage_with([older, newer]), failing_removals: 9 }
  var inventory = taken_of(storage)
  for _ in 0..4 {
    inventory.retry_failed_removals()
    inventory.remove_all(edit storage)
  }

  expect storage.present == [newer]
}

// Both of that day's issues.
fn pair(days_ago: Int) -> List<Edition> {
  day = edition("z", 0, :full).subject.day.plus_days(-days_ago) else panic("that's a date")
  subject = Subject { place: "z", day, topic: "forecast" }
  List.filled_by(2, hour => Edition { ..edition("z", hour, :full), subject })
}

test "years of emptied folders cost half a second, and the latest days are still cleared" {
  whole = List.filled_by(100, days_ago => pair(days_ago))
  emptied = List.filled_by(1000, days_ago => pair(100 + days_ago)).flat_map(it => it)
  var storage = Link { ..storage_with(whole.flat_map(it => it), emptied), looking_time: 10ms }
  var inventory = taken_of(storage)
  for _ in 0..2 {
    inventory.remove_all(edit storage)
    inventory.update(storage, storage.present + storage.incomplete)
  }

  expect storage.present == whole.map(it => it[1]) and storage.incomplete == emptied
  expect storage.now() == (10ms + 30ms) * 100 + 500ms  // A removal takes a look and three syncs.
}

test "past folders that are still to be read end the search too, until they've proved right" {
  pairs = List.filled_by(200, days_ago => pair(days_ago))
  var storage = Link { ..storage_with(pairs.flat_map(it => it)), looking_time: 10ms }
  for it in pairs { storage.add_summed(it[1], 1) }
  var inventory = taken_of(storage)
  inventory.remove_all(edit storage)
  expect storage.present.size == 400 and storage.now() == 500ms

  while inventory.awaited_reading() is some(awaited) {
    _ = inventory.read(edit storage, awaited, Allowance { time_left: 1m, patience: 1m })
    inventory.remove_all(edit storage)
  }

  expect storage.present == pairs.map(it => it[1])
}
