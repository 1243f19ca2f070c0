// Outdated folders go after the essential bundles and before everything else, and no forecast is
// lost.
import system { FakeStdout }
import ../forecast { Edition, Version }
import ../link { Condition, Link, essential, optional }
import ../manifest { Bundle }
import ../progress { Audience, StandardOutput }
import ../samples { edition }
import ../session {
  Brief, Kilobytes, ModestSync, SpeedOrNone, has_one_for_each_subject, healthy, issued_at,
  run_minute, six_camps, stalled,
}

with Stdout = FakeStdout.new(), Audience = StandardOutput.new(is_terminal: false)

type SteadySync = Int where 1 <= it <= 2000  // in ms
type Hour = Int where 5 <= it <= 7           // The bundles are issued at 6.
type Instant = Int where 0 <= it <= 6000     // in hundredths of a second

// What an earlier day has left for one subject.
type Outdated = older | emptied | two_older | past_day

fn Link.add_outdated(edit self, place: Str, outdated: Outdated) {
  match outdated {
    :older => @present.push(edition(place, 2, :full))
    :emptied => @incomplete.push(edition(place, 2, :full))
    :two_older => @present += [edition(place, 1, :full), edition(place, 2, :reduced)]
    :past_day => @present += [edition("{place}-x", 1, :full), edition("{place}-x", 2, :full)]
  }
}

// A bundle, and what the folder has for its subject beforehand.
data Errand {
  is_essential: Bool,
  full: Kilobytes,
  reduced: Kilobytes?,
  failing: Version?,
  there: [(Hour, Version)?; 2],
  emptied: (Hour, Version)?,
  checksums: [Condition?; 2],  // for those that are there
}

data Spell { from: Instant, speed: SpeedOrNone, sync: ModestSync }

test "older issues go after the essential bundles have arrived, and before an optional one starts" {
  storage = Link { ..healthy(), present: issued_at(2, six_camps()) }
  (outcome, after) = run_minute(six_camps() + [optional("extra", 20_000)], storage)
  expect after.present_at_removal[0] == storage.present + issued_at(6, six_camps())
  expect after.worked_on.size == 7 and after.present_at_start[6] == issued_at(6, six_camps())
  expect outcome is :essentials_delivered and not after.note.contains("IGNORE")
}

test "wherever a stall comes among the removals, they're done before an optional bundle starts" {
  from = 1s + 50ms * each(0..24)
  storage = Link { ..stalled(from, from + each(3s, 12s)), present: issued_at(2, six_camps()) }
  (_, after) = run_minute(six_camps() + [optional("extra", 100)], storage)
  expect after.present_at_start.last() == issued_at(6, six_camps())
}

test "with room to spare, removals come after every essential bundle and before everything else" (
  camps: [(Brief, Brief?, Outdated); 6],
  sync: SteadySync,
) {
  var storage = Link { ..healthy(), syncs: [(0s, 1ms * sync)] }, bundles = List<Bundle>()
  for i, (full, reduced, outdated) in camps {
    bundles.push(essential("camp-{i}", full, reduced))
    storage.add_outdated("camp-{i}", outdated)
  }

  (_, after) = run_minute(bundles + [optional("extra", 100)], storage)
  expect not after.is_open
  arrived = bundles.filter(bundle => not after.editions_for(bundle).is_empty())
  for present in after.present_at_removal {
    expect arrived.all(bundle => Version.all.any(version => present.has(bundle.edition(version))))
  }

  for index, begun in after.worked_on {
    present = after.present_at_start[index]
    is_upgrade = present.has(Edition { ..begun, version: :reduced })
    if is_upgrade or begun.subject.place == "extra" { expect has_one_for_each_subject(present) }
  }
}

test "with slow syncs, older issues cost no essential bundles, and the next run removes them" {
  slow = Link { ..healthy(), syncs: [(0s, 1.5s)] }
  (_, plain) = run_minute(six_camps(), slow)
  older = issued_at(2, six_camps())
  (_, after) = run_minute(six_camps(), Link { ..slow, start: Clock.monotonic(), present: older })
  expect after.published == plain.published and after.published.size >= 5
  expect not after.is_open

  (_, next) = run_minute(six_camps(), Link { ..healthy(), present: after.present })
  expect next.present == issued_at(6, six_camps())
  expect next.note.ends_with("Nothing was omitted.\n")
}

// Where folders take no time to sync, bundles still arrive after they're predicted not to.
test "however long syncs take, as many small essential bundles arrive as into an empty folder" (
  sync: SteadySync,
  syncs_folders: Bool,
) {
  bundles = List.filled_by(40, i => essential("camp-{i}", 4))
  empty = Link { ..healthy(), syncs: [(0s, 1ms * sync)], syncs_folders }
  (_, plain) = run_minute(bundles, empty)
  (_, after) =
    run_minute(bundles, Link { ..empty, start: Clock.monotonic(), present: issued_at(2, bundles) })
  expect after.published == plain.published
}

test "an older issue that's left is named as outdated only if its new one is beside it" {
  older = issued_at(2, six_camps())
  (_, after) = run_minute(six_camps(), Link { ..healthy(), syncs: [(0s, 1.8s)], present: older })
  expect after.published == issued_at(6, six_camps()[..4])
  expect after.note.contains(
    "camp-6 forecast for 2027-03-02: not enough time. The one here is OLDER, issued 2027-03-01 02:00"
  )

  lines = older[..4].map(edition => "- {edition.folder_name()}: outdated.\n")
  expect after.note.ends_with("\n\nIGNORE THESE FOLDERS IF THEY ARE HERE\n{lines.join("")}")
}

// There are more older issues than the time that's left after the essential bundles can clear.
test "removals that there's no time for are left, and the run still ends tidily with 0" {
  bundles = six_camps().first_items(3)
  present = List.filled_by(60, i => edition("camp-1", -i, :full))
  storage = Link { ..healthy(), present, syncs: [(0s, 500ms + 100ms * each(0..=10))] }
  (outcome, after) = run_minute(bundles, storage)
  expect outcome is :essentials_delivered and not after.is_open and after.now() > 50s
  expect after.present.size > 3 and after.calls.all(call => call.end < 1m)
}

// The drawn test found this one, where the syncs are measured as a little quicker than they are.
test "there's time to tidy up when the cutoff has come in the middle of a removal" {
  var storage = Link { ..healthy(), syncs: [(0s, 913ms)] }
  bundles = List.filled_by(6, i => essential("camp-{i}", [8, 8, 9, 8, 7, 8][i]))
  for i, outdated in [Outdated.two_older, :two_older, :past_day, :older, :two_older, :older] {
    storage.add_outdated("camp-{i}", outdated)
  }

  (_, after) = run_minute(bundles + [optional("extra", 100)], storage)
  expect not after.is_open
}

// And this one, where that made a removal after the note seem to leave time for the last sync.
test "there's time to tidy up when a removal after the note would only just fit" {
  var storage = Link { ..healthy(), syncs: [(0s, 1852ms)] }
  bundles = List.filled_by(6, i => essential("camp-{i}", [4, 10, 12, 50, 1, 1][i]))
  for i, outdated in [Outdated.older, :past_day, :two_older, :older, :older, :past_day] {
    storage.add_outdated("camp-{i}", outdated)
  }

  (_, after) = run_minute(bundles + [optional("extra", 100)], storage)
  expect not after.is_open
}

// `run_minute` and the link check the deadline, the notes and each removal.
test "whatever the folder had and the storage does, no forecast is lost or replaced by an older one" (
  errands: [Errand; 4],
  spells: [Spell; 3],
  outage: (Instant, Instant),
  room: Kilobytes?,
) {
  var storage = Link { ..healthy(), outage: (10ms * outage.0, 10ms * outage.1) }
  for spell in spells.sorted_by(spell => spell.from) {
    storage.speeds.push((10ms * spell.from, Int(spell.speed)))
    storage.syncs.push((10ms * spell.from, 1ms * spell.sync))
  }

  var bundles = List<Bundle>()
  for i, errand in errands {
    bundle = optional("p{i}", errand.full, errand.reduced)
    bundles.push(Bundle { ..bundle, essential: errand.is_essential })
    if errand.failing is some(version) { storage.failing.push(edition("p{i}", 6, version)) }
    for at, folder in errand.there {
      (hour, version) = folder else continue
      if errand.checksums[at] is some(condition) {
        storage.add_summed(edition("p{i}", hour, version), 500, condition)
      }

      storage.present.push_unique(edition("p{i}", hour, version))
      storage.sizes[edition("p{i}", hour, version)] = 500_000
    }

    if errand.emptied is some((hour, version))
        and not storage.present.has(edition("p{i}", hour, version)) {
      storage.incomplete.push(edition("p{i}", hour, version))
    }
  }

  if room is some(size) {
    storage.capacity = storage.sizes.values().sum() + 1000 * size
  }

  (_, after) = run_minute(bundles, storage)
  for had in storage.present {
    expect after.present.any(kept => kept.subject == had.subject and kept.issued >= had.issued)
    if after.found.get(had) is some(:changed | :unreadable) { continue }  // It counts as no bundle.
    expect not after.published.any(sent => sent.subject == had.subject and sent.issued < had.issued)
  }
}
