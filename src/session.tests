// These tests make whole runs of a minute, on a simulated link.
import io
import system { FakeStdout, FsError }
import ./link { Condition, Link, essential, link, optional, summary }
import ./progress { Audience, StandardOutput }
import ./samples { edition }

with Stdout = FakeStdout.new(), Audience = StandardOutput.new(is_terminal: false)

fn storage_at(speeds: [(Duration, Int)], sync: Duration = 30ms) -> Link {
  Link { ..link(speeds), syncs: [(0s, sync)] }
}

fn healthy() -> Link { storage_at([(0s, 100)]) }

// Every run is held to the deadline and to a true note, whatever else its test looks at.
fn run_minute(bundles: [Bundle], take storage: Link) -> (Outcome, Link) {
  outcome = run(edit storage, bundles, storage.start + 1m)
  expect storage.now() <= 1m
  expect_true_notes(bundles, outcome, storage)
  (outcome, storage)
}

fn expect_true_notes(bundles: [Bundle], outcome: Outcome, storage: Link) {
  // The storage could have died, or filled up, in any piece.
  for (text, kept_room) in storage.while_copying {
    expect_provisional(text, bundles)
    expect kept_room >= note.max_size(bundles)
  }

  if outcome is :not_started(_) {
    expect storage.worked_on.is_empty()
    return
  }

  if not storage.has_final_note() {
    expect outcome is :no_final_note(_)
    return expect_provisional(storage.note, bundles)
  }

  missing = bundles.filter(bundle => storage.editions_for(bundle).is_empty())
  reduced = bundles.filter(bundle => storage.editions_for(bundle) == [bundle.edition(:reduced)])
  expect storage.note.contains("Bundles here: {bundles.size - missing.size} of {bundles.size}.")
  expect places_under("OMITTED", storage.note) == missing.map(bundle => "{bundle.place}")
  expect places_under("REDUCED VERSION ONLY", storage.note)
    == reduced.map(bundle => "{bundle.place}")

  unchecked = bundles.filter(bundle => {
    storage.editions_for(bundle).max_by(it => (it.issued, it.version is :full)) is some(best)
      and storage.summed.has(best)
      and not storage.found.has(best)
  })

  expect places_under("NOT CHECKED", storage.note) == unchecked.map(bundle => "{bundle.place}")

  // Each folder of a listed subject is either the one to read, or is named as one to ignore.
  for bundle in bundles {
    folders = storage.present.filter(edition => edition.subject == bundle.subject())
    whole = folders.filter(edition => not storage.is_found_damaged(edition))
    for edition in folders {
      expect storage.note.contains("- {edition.folder_name()}: damaged.\n")
        == not whole.has(edition)
    }

    best = whole.max_by(edition => (edition.issued, edition.version is :full))
    for edition in whole {
      expect storage.note.contains("- {edition.folder_name()}: outdated.\n") == (edition != best)
      expect not storage.note.contains("{edition.folder_name()}: incomplete")
    }

    for edition in storage.incomplete.filter(edition => edition.subject == bundle.subject()) {
      expect storage.note.contains("- {edition.folder_name()}: incomplete.\n")
    }
  }

  if outcome is not :no_final_note(_) {
    expect (outcome is :essentials_omitted) == missing.any(bundle => bundle.essential)
  }
}

fn expect_provisional(text: Str, bundles: [Bundle]) {
  expect places_under("Any of these that has no folder here was omitted:", text)
    == bundles.map(bundle => "{bundle.place}")
}

// Returns the editions in the folder that are of that forecast or of a newer one.
fn Link.editions_for(self, bundle: Bundle) -> List<Edition> {
  @present.filter(
    edition => edition.subject.place == bundle.place
      and edition.issued >= bundle.issued
      and not @is_found_damaged(edition)
  )
}

// Returns the places that a note lists below that heading.
fn places_under(heading: Str, text: Str) -> List<Text> {
  section = (text.cut_text("{heading}\n").1 else return []).cut_text("\n\n").0
  section.lines().map(line => copy line.trim_prefix("- ").trim_prefix("ESSENTIAL ").cut(' ').0)
}

fn Link.has_final_note(self) -> Bool { @note.contains("Bundles here") }

test "an optional bundle on healthy storage is only ever copied in full" {
  (outcome, after) = run_minute([optional("a", 1000, 100)], healthy())
  expect outcome is :essentials_delivered and after.has_final_note() and not after.is_open
  expect summary(after.worked_on) == "a full" and summary(after.present) == "a full"
}

test "where there's room for the full version but not for both, the full one goes" {
  (_, after) = run_minute([essential("a", 950, 100)], Link { ..healthy(), capacity: 1_000_000 })
  expect summary(after.present) == "a full"
}

test "a version that the storage reports no room for doesn't take the time of one that fits" {
  (bundles, delivered) = each(
    ([essential("a", 5000), essential("b", 3000)], "b full"),
    ([essential("a", 5000, 10), optional("b", 3000)], "a reduced, b full"),
    ([optional("a", 5000), optional("b", 3000)], "b full"),
  )
  (_, after) = run_minute(bundles, Link { ..healthy(), capacity: 4_000_000 })
  expect summary(after.present) == delivered
}

test "an optional full version doesn't take the room that another optional bundle needs" {
  bundles = [optional("a", 950, 100), optional("b", 100)]
  (_, after) = run_minute(bundles, Link { ..healthy(), capacity: 1_000_000 })
  expect summary(after.present) == "a reduced, b full"
}

type Brief = Int where 1 <= it <= 200  // in kB
type Extra = Int where 0 <= it <= 800  // in kB

test "where there's time for everything and room for the reduced versions, every bundle arrives" (
  sizes: [(Brief, Extra); 4],
  are_essential: Bool,
  spare: Extra,
) {
  bundles = List.filled_by(4, i => {
    Bundle { ..optional("p{i}", sizes[i].0 + sizes[i].1, sizes[i].0), essential: are_essential }
  })

  capacity = 1000 * (sizes.sum(size => size.0) + spare + 2)  // The notes take under 2 kB.
  (_, after) = run_minute(bundles, Link { ..healthy(), capacity })
  expect after.note.contains("Nothing was omitted.")
}

fn six_camps() -> List<Bundle> { List.filled_by(6, i => essential("camp-{i + 1}", 4)) }

fn issued_at(hour: Int, bundles: [Bundle]) -> List<Edition> {
  bundles.map(bundle => edition(bundle.place, hour, :full))
}

test "with slow syncs, older issues cost no essential bundles, and the next run removes them" {
  slow = Link { ..healthy(), syncs: [(0s, 1.5s)] }
  (_, plain) = run_minute(six_camps(), slow)
  older = issued_at(2, six_camps())
  (_, after) = run_minute(six_camps(), Link { ..slow, start: Clock.monotonic(), present: older })
  expect after.published == plain.published and after.published.size >= 5
  expect not after.is_open

  (_, next) = run_minute(six_camps(), Link { ..healthy(), present: after.present })
  expect next.present == issued_at(6, six_camps())
  expect next.note.ends_with("Nothing was omitted.\n")
}

test "an older issue that's left is named as outdated only if its new one is beside it" {
  older = issued_at(2, six_camps())
  (_, after) = run_minute(six_camps(), Link { ..healthy(), syncs: [(0s, 1.8s)], present: older })
  expect after.published == issued_at(6, six_camps()[..4])
  expect after.note.contains(
    "camp-6 forecast for 2027-03-02: not enough time. The one here is OLDER, issued 2027-03-01 02:00"
  )

  lines = older[..4].map(edition => "- {edition.folder_name()}: outdated.\n")
  expect after.note.ends_with("\n\nIGNORE THESE FOLDERS IF THEY ARE HERE\n{lines.join("")}")
}

test "older issues go after the essential bundles have arrived, and before an optional one starts" {
  storage = Link { ..healthy(), present: issued_at(2, six_camps()) }
  (outcome, after) = run_minute(six_camps() + [optional("extra", 20_000)], storage)
  expect after.present_at_removal[0] == storage.present + issued_at(6, six_camps())
  expect after.worked_on.size == 7 and after.present_at_start[6] == issued_at(6, six_camps())
  expect outcome is :essentials_delivered and not after.note.contains("IGNORE")
}

// Each older issue holds 1 MB, and 100 kB is free.
test "an essential bundle that's short of room gets it in its turn, and no more is removed" {
  var bundles = six_camps()
  bundles[2] = essential("camp-3", 500)
  older = issued_at(2, bundles)
  sizes = Map.of(older, edition => (edition, 1_000_000))
  unusable_room = each(0, 1 << 40)
  storage = Link { ..healthy(), present: older, sizes, capacity: 6_100_000, unusable_room }
  (_, after) = run_minute(bundles, storage)
  expect after.published == issued_at(6, bundles)
  expect after.present_at_removal.map(present => present.count(it => not older.has(it)))
    == [2, 6, 6, 6, 6, 6]
}

test "only as many outdated folders go as the first note needs, while an essential bundle waits" {
  older = [edition("y", 2, :full), edition("z", 2, :full)]
  storage = Link {
    ..healthy(),
    present: older + [edition("y", 6, :full), edition("z", 6, :full)],
    sizes: Map.of(older, edition => (edition, 1_000_000)),
    capacity: 2_000_000,
  }

  (_, after) = run_minute([essential("a", 100)], storage)
  expect after.present_at_start[0].size == 3 and after.present.size == 3
}

test "wherever a stall comes among the removals, they're done before an optional bundle starts" {
  from = 1s + 50ms * each(0..24)
  storage = Link { ..stalled(from, from + each(3s, 12s)), present: issued_at(2, six_camps()) }
  (_, after) = run_minute(six_camps() + [optional("extra", 100)], storage)
  expect after.present_at_start.last() == issued_at(6, six_camps())
}

// There are more older issues than the time that's left after the essential bundles can clear.
test "removals that there's no time for are left, and the run still ends tidily with 0" {
  bundles = six_camps().first_items(3)
  present = List.filled_by(60, i => edition("camp-1", -i, :full))
  storage = Link { ..healthy(), present, syncs: [(0s, 500ms + 100ms * each(0..=10))] }
  (outcome, after) = run_minute(bundles, storage)
  expect outcome is :essentials_delivered and not after.is_open and after.now() > 50s
  expect after.present.size > 3 and after.calls.all(call => call.end < 1m)
}

// What an earlier day has left for one subject.
type Outdated = older | emptied | two_older | past_day

fn Link.add_outdated(edit self, place: Str, outdated: Outdated) {
  match outdated {
    :older => @present.push(edition(place, 2, :full))
    :emptied => @incomplete.push(edition(place, 2, :full))
    :two_older => @present += [edition(place, 1, :full), edition(place, 2, :reduced)]
    :past_day => @present += [edition("{place}-x", 1, :full), edition("{place}-x", 2, :full)]
  }
}

fn has_one_for_each_subject(editions: [Edition]) -> Bool {
  Set.of(editions.map(edition => edition.subject)).size == editions.size
}

type SteadySync = Int where 1 <= it <= 2000  // in ms

test "with room to spare, removals come after every essential bundle and before everything else" (
  camps: [(Brief, Brief?, Outdated); 6],
  sync: SteadySync,
) {
  var storage = Link { ..healthy(), syncs: [(0s, 1ms * sync)] }, bundles = List<Bundle>()
  for i, (full, reduced, outdated) in camps {
    bundles.push(essential("camp-{i}", full, reduced))
    storage.add_outdated("camp-{i}", outdated)
  }

  (_, after) = run_minute(bundles + [optional("extra", 100)], storage)
  expect not after.is_open
  arrived = bundles.filter(bundle => not after.editions_for(bundle).is_empty())
  for present in after.present_at_removal {
    expect arrived.all(bundle => Version.all.any(version => present.has(bundle.edition(version))))
  }

  for index, begun in after.worked_on {
    present = after.present_at_start[index]
    is_upgrade = present.has(Edition { ..begun, version: :reduced })
    if is_upgrade or begun.subject.place == "extra" { expect has_one_for_each_subject(present) }
  }
}

// Where folders take no time to sync, bundles still arrive after they're predicted not to.
test "however long syncs take, as many small essential bundles arrive as into an empty folder" (
  sync: SteadySync,
  syncs_folders: Bool,
) {
  bundles = List.filled_by(40, i => essential("camp-{i}", 4))
  empty = Link { ..healthy(), syncs: [(0s, 1ms * sync)], syncs_folders }
  (_, plain) = run_minute(bundles, empty)
  (_, after) =
    run_minute(bundles, Link { ..empty, start: Clock.monotonic(), present: issued_at(2, bundles) })
  expect after.published == plain.published
}

// The drawn test found this one, where the syncs are measured as a little quicker than they are.
test "there's time to tidy up when the cutoff has come in the middle of a removal" {
  var storage = Link { ..healthy(), syncs: [(0s, 913ms)] }
  bundles = List.filled_by(6, i => essential("camp-{i}", [8, 8, 9, 8, 7, 8][i]))
  for i, outdated in [Outdated.two_older, :two_older, :past_day, :older, :two_older, :older] {
    storage.add_outdated("camp-{i}", outdated)
  }

  (_, after) = run_minute(bundles + [optional("extra", 100)], storage)
  expect not after.is_open
}

// And this one, where that made a removal after the note seem to leave time for the last sync.
test "there's time to tidy up when a removal after the note would only just fit" {
  var storage = Link { ..healthy(), syncs: [(0s, 1852ms)] }
  bundles = List.filled_by(6, i => essential("camp-{i}", [4, 10, 12, 50, 1, 1][i]))
  for i, outdated in [Outdated.older, :past_day, :two_older, :older, :older, :past_day] {
    storage.add_outdated("camp-{i}", outdated)
  }

  (_, after) = run_minute(bundles + [optional("extra", 100)], storage)
  expect not after.is_open
}

// An older forecast for b takes up all but 100 kB.
fn nearly_full(take storage: Link) -> Link {
  older = edition("b", 2, :full)
  Link {
    ..storage,
    capacity: 1_100_000,
    present: [older],
    sizes: Map.of_pairs([(older, 1_000_000)]),
  }
}

test "an essential bundle that had no room is waiting again once an older forecast has made some" {
  bundles = [essential("a", 200), optional("b", 50), optional("c", 20)]
  (outcome, after) = run_minute(bundles, nearly_full(healthy()))
  expect outcome is :essentials_delivered
  expect summary(after.worked_on) == "a full, b full, a full, c full"
}

test "wherever a stall comes, optional material doesn't take the room that a removal has made" {
  bundles = [essential("a", 200), each(essential("b", 50), optional("b", 50)), optional("c", 20)]
  from = 100ms * each(0..30)
  (_, after) = run_minute(bundles, nearly_full(stalled(from, from + each(20s, 35s))))
  first_optional = after.worked_on.find(edition("c", 6, :full)) else panic("there's time for it")
  present = after.present_at_start[first_optional]

  // Just after a stall, c may fit where an optional b doesn't seem to. No room has been made then.
  if bundles[1].essential or present.has(edition("b", 6, :full)) {
    expect present.has(edition("a", 6, :full))
  }
}

// A run was killed before it could remove z's older forecast.
fn after_a_kill(capacity: Int) -> Link {
  older = edition("z", 2, :full)
  Link {
    ..healthy(),
    capacity,
    present: [older, edition("z", 6, :full)],
    sizes: Map.of_pairs([(older, 1_000_000)]),
  }
}

test "an essential bundle gets the room of an outdated forecast that a killed run left" {
  storage = after_a_kill(each(1_100_000, 1_000_000))
  (outcome, after) = run_minute([essential("a", 200), optional("c", 20)], storage)
  expect outcome is :essentials_delivered and summary(after.worked_on) == "a full, c full"
}

test "an essential bundle gets the room of an outdated forecast whose removal failed at first" {
  bundles = [essential("a", 200), optional("b", 50), optional("c", 20)]
  (outcome, _) = run_minute(bundles, Link { ..nearly_full(healthy()), failing_removals: 1 })
  expect outcome is :essentials_delivered
}

// Files take up whole blocks, so a version may not fit in room that's reported to be enough.
test "an essential bundle gets the room that a removal makes, even if there seemed to be enough" {
  bundles = [essential("a", 101), optional("b", 50), optional("c", 20)]
  (outcome, _) = run_minute(bundles, Link { ..nearly_full(healthy()), unusable_room: 4096 })
  expect outcome is :essentials_delivered
}

type Modest = Int where 1 <= it <= 300  // in kB
type Slack = Int where 0 <= it <= 200   // in kB
type Failures = Int where 0 <= it <= 2

// Each outdated forecast holds more room than all the bundles need.
test "no essential bundle is omitted for room that an outdated forecast holds" (
  size: Modest,
  free: Slack,
  unusable: Slack,
  failures: Failures,
  is_left_over: Bool,
) {
  var storage = if is_left_over { after_a_kill(1_000_000) } else { nearly_full(healthy()) }
  storage.capacity += 1000 * free
  (storage.unusable_room, storage.failing_removals) = (1000 * unusable, Int(failures))

  bundles = [essential("a", size), optional("b", 1), optional("c", 20)]
  (outcome, _) = run_minute(bundles, storage)
  expect outcome is :essentials_delivered
}

test "no more time goes on a version that still has no room, whatever the storage reports" {
  bundles = [essential("a", 1200), optional("b", 50), optional("c", 20)]
  (_, after) =
    run_minute(bundles, Link { ..nearly_full(healthy()), unusable_room: each(0, 1 << 40) })
  expect summary(after.worked_on) == "a full, b full, c full"
  expect after.note.contains("- ESSENTIAL a forecast for 2027-03-02: not enough room.")
}

type Tiles = Int where 0 <= it <= 5000
type RemovalTime = Int where 0 <= it <= 1500  // in ms

test "with room to spare, leftovers cost no version that fits, nor the note or the exit code" (
  camps: [(Bool, Kilobytes, Brief?); 3],
  leftovers: Tiles,
  removal: RemovalTime,
  sync: QuickSync,
) {
  bundles = List.filled_by(3, i => {
    Bundle { ..optional("p{i}", camps[i].1, camps[i].2), essential: camps[i].0 }
  })

  clean = Link { ..healthy(), syncs: [(0s, 1ms * sync)], removal_time: 1ms * removal }
  (plain_outcome, plain) = run_minute(bundles, clean)
  (outcome, after) = run_minute(bundles, Link { ..clean, start: Clock.monotonic(), leftovers })
  expect after.published == plain.published and outcome == plain_outcome
  expect after.has_final_note() and not after.is_open
  if after.published_at_clearing is some(before) { expect before == after.published }
}

test "leftovers get the time that a hopeless bundle would have had" {
  storage = Link { ..healthy(), leftovers: 1000, removal_time: 20ms }
  (_, after) = run_minute([essential("a", 100), optional("b", 90_000)], storage)
  expect after.leftovers == 0 and after.copied_until >= 55s
}

// They fill all but `free` kB, and would take 100 s to clear.
test "leftovers give up the room that an essential bundle needs, and little more, while it waits" (
  size: Modest,
  free: Slack,
  is_room_reported: Bool,
) {
  storage = Link {
    ..healthy(),
    leftovers: 5000,
    removal_time: 20ms,
    capacity: 10_000_000 + 1000 * free,
    unusable_room: if is_room_reported { 0 } else { 1 << 40 },
  }

  (outcome, after) = run_minute([essential("a", size), optional("b", 1)], storage)
  expect outcome is :essentials_delivered and summary(after.published) == "a full, b full"
  expect after.copied_until < 9s
}

type LookingTime = Int where 0 <= it <= 30_000  // in ms

// The optional bundles' lines in the first note take 3 ms.
test "however long optional bundles' files take to look at, essential versions wait a second at most" (
  camps: [(Kilobytes, Brief?); 2],
  looks: [LookingTime?; 4],
) {
  essentials = List.filled_by(2, i => essential("e{i}", camps[i].0 / 2, camps[i].1))
  extras = List.filled_by(4, i => optional("p{i}", 2000 + i))
  (_, plain) = run_minute(essentials, healthy())

  var storage = healthy()
  for i, extra in extras {
    storage.slow_sources[extra.edition(:full)] = looks[i].map(time => 1ms * time) else forever
  }

  (outcome, after) = run_minute(essentials + extras, storage)
  expect outcome is :essentials_delivered and after.has_final_note() and not after.is_open
  for edition, time in plain.published_at {
    expect after.published_at.get(edition) is some(later) and later <= time + 1s
  }
}

test "an optional bundle that's slow to look at goes in its turn, and one that hangs gives way" {
  (time, delivered) = each((5s, "a full, b full, c full"), (forever, "a full, c full"))
  storage = Link { ..healthy(), slow_sources: Map.of_pairs([(full("b"), time)]) }
  (_, after) = run_minute([essential("a", 100), optional("b", 200), optional("c", 3000)], storage)
  expect summary(after.published) == delivered and after.has_final_note()
}

test "a stall doesn't let a look at optional files take an essential full version's time" {
  from = 1s + 250ms * each(0..30)
  storage = Link { ..stalled(from, from + 8s), slow_sources: Map.of_pairs([(full("b"), forever)]) }
  (_, after) = run_minute([essential("a", 4350, 4), optional("b", 200)], storage)
  expect summary(after.published) == "a reduced, a full"
}

test "a look that has given way is made again when there's nothing else to do" {
  storage = Link { ..healthy(), slow_sources: Map.of_pairs([(full("b"), 25s)]) }
  (_, after) = run_minute([optional("b", 200), optional("c", 300)], storage)
  expect summary(after.published) == "c full, b full"
}

// The trouble comes halfway through a's full version.
fn with_mishap(trouble: Trouble) -> Link {
  Link { ..healthy(), mishaps: Map.of_pairs([((edition("a", 6, :full), 500_000), trouble)]) }
}

fn in_source(reason: FsError) -> Trouble { :source(io.error("in", reason)) }
fn in_destination(reason: FsError) -> Trouble { :destination(io.error("out", reason)) }

test "a version that can't be copied is abandoned, and the note says why" {
  (trouble, words) = each(
    (in_source(:changed), "its files changed during the copy"),
    (in_source(:missing), "its files couldn't be read"),
    (in_destination(:full), "not enough room"),
    (in_destination(:too_large), "too large for the storage"),
    (in_destination(:invalid), "the storage refused a name"),
    (in_destination(:exists), "the storage refused a name"),
  )
  (outcome, after) = run_minute([essential("a", 1000), optional("b", 100)], with_mishap(trouble))
  expect outcome is :essentials_omitted and summary(after.present) == "b full"
  expect after.note.contains("- ESSENTIAL a forecast for 2027-03-02: {words}.\n")
}

test "other trouble costs a version only what was lost" {
  trouble = each(Trouble.draft_lost, in_destination(each(:other, :missing, :denied, :read_only)))
  (_, after) = run_minute([essential("a", 1000), optional("b", 100)], with_mishap(trouble))
  expect summary(after.worked_on) == "a full, b full" and summary(after.present) == "a full, b full"
  expect (after.copied_until < 14s) == (trouble is not :draft_lost)
}

test "a copy that keeps disappearing doesn't hold up the next essential bundle" {
  storage = Link { ..with_mishap(:draft_lost), mishaps_recur: true }
  (_, after) = run_minute([essential("a", 1000), essential("b", 1000)], storage)
  expect summary(after.present) == "b full"
  expect after.note.contains("- ESSENTIAL a forecast for 2027-03-02: the storage kept failing.")
}

type Offset = Int where 0 <= it < 1_000_000

// The first bundle would take about 11 s, and the others need half of the minute between them.
test "whatever keeps going wrong with one essential bundle, and wherever, the others arrive" (
  at: Offset,
  reason: FsError?,
  is_in_source: Bool,
) {
  trouble = match reason {
    some(it) => if is_in_source { in_source(it) } else { in_destination(it) }
    none => Trouble.draft_lost
  }

  storage = Link {
    ..healthy(),
    mishaps: Map.of_pairs([((edition("a", 6, :full), Size(at)), trouble)]),
    mishaps_recur: true,
  }

  bundles = [essential("a", 1000), essential("b", 1400), essential("c", 1400)]
  (_, after) = run_minute(bundles, storage)
  expect summary(after.present) == "b full, c full"
  if trouble is :draft_lost { expect after.note.contains("the storage kept failing") }
}

test "the note blames the storage for a version that kept failing" {
  storage = Link { ..healthy(), failing: [edition("a", 6, :full)] }
  (_, after) = run_minute([essential("a", 1000)], storage)
  expect after.note.contains("- ESSENTIAL a forecast for 2027-03-02: the storage kept failing.")
}

test "a version that's larger than any disk gives way to the other" {
  huge = Bundle { ..essential("a", 1, 10), full: ["70000000000000", "70000000000001"] }
  (_, after) = run_minute([huge], healthy())
  expect after.note.ends_with(
    "ONLY\n- ESSENTIAL a forecast for 2027-03-02: too large for the storage.\n"
  )
}

test "both essential bundles arrive before the speed collapses" {
  bundles = [essential("a", 40_000, 20), essential("b", 20)]
  (_, after) = run_minute(bundles, storage_at([(0s, 4000), (2s, 10)]))
  expect summary(after.present) == "a reduced, b full"
}

test "a fall from a high speed doesn't cost the rest of the run" {
  bundles = [essential("a", 300_000, 4), optional("b", 500)]
  (outcome, after) = run_minute(bundles, storage_at([(0s, 30_000), (5s, 100)]))
  expect summary(after.present) == "a reduced, b full"
  expect outcome is :essentials_delivered and after.has_final_note()
}

type HighSpeed = Int where 1000 <= it <= 100_000
type LowSpeed = Int where 100 <= it <= 1000
type Fall = Int where 100 <= it <= 3000  // in hundredths of a second

// The full version can't be finished. At the lowest speed 1 MiB takes 11 s, and the optional
// bundle 5.
test "however fast the storage was, a fall in speed leaves time for a small bundle and the note" (
  high: HighSpeed,
  low: LowSpeed,
  fall: Fall,
) {
  bundles = [essential("a", high * fall / 100 + low * 60, 4), optional("b", 500)]
  (outcome, after) = run_minute(bundles, storage_at([(0s, Int(high)), (10ms * fall, Int(low))]))
  expect outcome is :essentials_delivered and after.note.contains("Nothing was omitted.")
  expect after.calls.all(call => call.bytes <= 1 << 20)
}

test "at a steady 30 MB/s, 200 MB arrives within twenty seconds" {
  (outcome, after) = run_minute([essential("a", 200_000)], storage_at([(0s, 30_000)]))
  expect outcome is :essentials_delivered and after.now() <= 20s
}

test "a forecast of tiny files on slow storage arrives before an optional bundle starts" {
  var storage = storage_at([(0s, 10)], sync: 10ms)
  forecast = storage.with_folder(essential("a", 0), [5000] + List.filled(400, 60))
  (outcome, after) = run_minute([forecast, optional("b", 480)], storage)
  expect outcome is :essentials_delivered and summary(after.worked_on) == "a full, b full"
  expect summary(after.present_at_start[1]) == "a full"
}

test "fast storage with slow syncs doesn't lose a full version to an optional one's tiny files" {
  var storage = storage_at([(0s, 8000)], sync: 100ms)
  forecast = storage.with_folder(essential("a", 0, 6), [6000, 100_000_000])
  clouds = storage.with_folder(optional("b", 0), List.filled(400, 300))
  (outcome, after) = run_minute([forecast, clouds], storage)
  expect outcome is :essentials_delivered and summary(after.published) == "a reduced, a full"
  expect not after.note.contains("REDUCED VERSION ONLY")
}

test "a hopeless forecast of mid-sized files gives way to an optional bundle" {
  var storage = storage_at([(0s, 1000)], sync: 5ms)
  forecast = storage.with_folder(essential("a", 0), List.filled(1500, 100_000))
  (_, after) = run_minute([forecast, optional("b", 15_000)], storage)
  expect summary(after.published) == "b full"
}

table Speeds | kilobytes: Int {
  crawl      | 4
  slow       | 10
  fair       | 100
  good       | 1000
  fast       | 8000
  top        | 50_000
}

table Syncs | time: Duration {
  instant   | 1ms
  quick     | 10ms
  fair      | 30ms
  slow      | 100ms
  long      | 1s
}

table Sizes    | bytes: Int {
  tiny         | 60
  small        | 2000
  over_a_block | 5000
  medium       | 20_000
  large        | 100_000
  whole        | 1 << 40
}

data Steady { speed: Speeds, sync: Syncs }

fn Steady.link(self) -> Link { storage_at([(0s, @speed.kilobytes)], sync: @sync.time) }

fn Steady.time_for(self, bytes: Int) -> Duration {
  piece = (@speed.kilobytes * max(@sync.time * 4, 500ms).ms()).clamp(16_000, 1 << 20)
  @sync.time * (1 + bytes / piece) + 1ms * (bytes + 70) / @speed.kilobytes
}

// Returns the sizes of some files that take about that long, unless that would be over 1,000.
fn Steady.files(self, size: Sizes, time: Duration) -> List<Int> {
  bytes = min(size.bytes, (1 << 30) * time.ms() / @time_for(1 << 30).ms())
  List.filled((time.micros() / @time_for(bytes).micros()).clamp(1, 1000), bytes)
}

// The speed is measured on the first files, and then on the optional bundle's, which are unlike the
// rest. Drawn cases would seldom meet the few that matter, so it tries them all.
test "at a steady pace, optional bundles hold up no essential version that needs under half the time" {
  set_time_limit(120s)
  pace = Steady { speed: each(Speeds.all), sync: each(Syncs.all) }
  (rest, extra) = each((Sizes.whole, Sizes.tiny), (each(Sizes.tiny, Sizes.small), Sizes.whole))
  sizes = pace.files(each(Sizes.tiny, Sizes.over_a_block, Sizes.large), 3s) + pace.files(rest, 22s)
  var storage = pace.link()
  forecast = storage.with_folder(essential("a", 0, each<Int?>(6, none)), sizes)
  clouds = storage.with_folder(optional("b", 0), pace.files(extra, 45s))

  (_, plain) = run_minute([forecast], storage)
  (_, after) = run_minute([forecast, clouds], Link { ..storage, start: Clock.monotonic() })
  for edition, time in plain.published_at {
    if time < 30s {
      expect after.published_at.get(edition) is some(later) and later <= time + 1s
    }
  }
}

test "at a steady pace, an essential version that needs three times the time gives way" {
  set_time_limit(120s)
  pace = Steady { speed: each(Speeds.all), sync: each(Syncs.all) }
  half = pace.files(each(Sizes.all), 90s)
  if half.size == 1000 { return }  // It would take less.

  var storage = pace.link()
  forecast = storage.with_folder(essential("a", 0, each<Int?>(1, none)), half + half)
  clouds = storage.with_folder(optional("b", 0), pace.files(each(Sizes.tiny, Sizes.whole), 25s))
  (_, after) = run_minute([forecast, clouds], storage)
  expect after.published.has(full("b"))
}

fn three_essentials() -> List<Bundle> {
  [essential("a", 1200, 4), essential("b", 500, 4), essential("c", 1800, 120)]
}

test "the reduced versions arrive before the storage dies" {
  (outcome, after) = run_minute(three_essentials(), storage_at([(0s, 100), (8s, 0)]))
  expect summary(after.present) == "a reduced, b reduced, c reduced"
  expect outcome is :no_final_note(_) and after.note.contains("Copying did not finish.")
}

test "on healthy storage the reduced versions arrive first, and the full ones replace them" {
  (outcome, after) = run_minute(three_essentials(), healthy())
  expect summary(after.published) == "a reduced, b reduced, c reduced, a full, b full, c full"
  expect summary(after.present) == "a full, b full, c full"
  expect outcome is :essentials_delivered and after.has_final_note() and not after.is_open
}

type Speed = Int where 10 <= it <= 5000
type SpeedOrNone = Int where 0 <= it <= 100
type FullSize = Int where 1 <= it <= 50_000
type Percent = Int where 0 <= it <= 100

// The sizes are in proportion to the first speed, at which the reduced versions need under 8 s.
test "whatever the storage does after the reduced versions could have gone, the essentials arrive" (
  before: Speed,
  later: SpeedOrNone,
  sizes: [(FullSize, Percent); 3],
) {
  bundles = List.filled_by(3, i => {
    (full, percent) = sizes[i]
    essential("e{i}", full, before * percent / 100)
  })

  (_, after) = run_minute(bundles, storage_at([(0s, Int(before)), (8s, Int(later))]))
  expect after.published.first_items(3).map(edition => edition.subject)
    == bundles.map(bundle => bundle.subject())
}

fn stalled(from: Duration, until: Duration) -> Link {
  storage_at([(0s, 100), (from, 0), (until, 100)])
}

test "an essential bundle arrives after a stall at the start" {
  (outcome, after) = run_minute([essential("a", 3000)], stalled(0s, 8s))
  expect outcome is :essentials_delivered and after.note.contains("Nothing was omitted.")
  expect summary(after.present) == "a full"
}

test "a stall at the start doesn't end the copying early" {
  bundles = [essential("a", 3000), optional("b", 1000), optional("c", 5000)]
  (outcome, after) = run_minute(bundles, stalled(0s, 8s))
  expect outcome is :essentials_delivered and summary(after.present) == "a full, b full"
  expect after.note.contains("- c forecast for 2027-03-02: not enough time.")
  expect after.copied_until >= 55s
}

// Each is more than a minute's work. They spend their time on different kinds of call.
type Load = one_file | small_bundles | upgrades

fn Load.bundles(self) -> List<Bundle> {
  match self {
    :one_file => [essential("a", 100), optional("b", 1_000_000)]
    :small_bundles => List.filled_by(60, i => optional("b{i}", 10)) + [optional("c", 1_000_000)]
    :upgrades => List.filled_by(40, i => essential("a{i}", 150, 3)) + [optional("c", 1_000_000)]
  }
}

// A time in the first 48 seconds, in hundredths.
type Early = Int where 0 <= it <= 4800

test "wherever a stall comes, the copying goes on as late as without it" (
  load: Load,
  one: Early,
  other: Early,
) {
  (_, plain) = run_minute(load.bundles(), healthy())
  (_, after) = run_minute(load.bundles(), stalled(10ms * min(one, other), 10ms * max(one, other)))
  expect (after.copied_until - plain.copied_until).abs() <= 2s
  expect after.has_final_note() and not after.is_open
}

// The first bundle takes all but three seconds of what's left, and the others would fit in its
// place.
test "wherever a stall comes, it costs only its own length" (one: Early, other: Early) {
  (from, until) = (10ms * min(one, other), 10ms * max(one, other))
  size = (54s - (until - from)).ms() * 92 / 1000
  bundles = [essential("a", size), essential("b", size - 100), optional("c", 20)]
  (_, after) = run_minute(bundles, stalled(from, until))
  expect summary(after.published).starts_with("a full")
  for index, edition in after.worked_on {
    if edition.subject.place == "c" { expect not after.present_at_start[index].is_empty() }
  }
}

type SlowSync = Int where 100 <= it <= 4000  // in ms
type Recovery = Int where 0 <= it <= 40      // in seconds

test "when slow syncs get better, the time kept for the note is given back" (
  load: Load,
  sync: SlowSync,
  recovery: Recovery,
) {
  storage = Link { ..healthy(), syncs: [(0s, 1ms * sync), (1s * recovery, 30ms)] }
  (_, after) = run_minute(load.bundles(), storage)
  expect after.copied_until >= 56s and after.has_final_note() and not after.is_open
}

test "the final note is saved when syncs have become slow" {
  storage = Link { ..healthy(), syncs: [(0s, 30ms), (20s, each(600ms, 1s))] }
  (outcome, after) = run_minute([essential("a", 1000), optional("b", 20_000)], storage)
  expect outcome is :essentials_delivered and not after.is_open
  expect summary(after.present) == "a full"
  expect after.note.contains("- b forecast for 2027-03-02: not enough time.")
}

test "the final note is saved when the folder takes seconds to list" {
  (outcome, after) = run_minute(Load.one_file.bundles(), Link { ..healthy(), listing_time: 4s })
  expect outcome is :essentials_delivered and after.has_final_note()
}

type ListingTime = Int where 0 <= it <= 8000  // in ms
type QuickSync = Int where 1 <= it <= 300     // in ms

// No time should be kept beyond the two listings that follow the copying, and the usual reserve.
test "on steady storage, however long a listing takes, there's time for the note and to tidy up" (
  load: Load,
  listing: ListingTime,
  sync: QuickSync,
) {
  storage = Link { ..healthy(), syncs: [(0s, 1ms * sync)], listing_time: 1ms * listing }
  (outcome, after) = run_minute(load.bundles(), storage)
  expect outcome is not :no_final_note(_) and after.has_final_note() and not after.is_open
  expect after.copied_until >= 56s - 2ms * listing - 15ms * sync
}

type AnySpeed = Int where 1 <= it <= 5000
type AnySync = Int where 1 <= it <= 7000  // in ms
type Change = Int where 0 <= it <= 4500   // in hundredths of a second

// Returns when a change has shown, which is in the first call at the new pace. A fall in speed only
// shows in a write of some size, and quicker syncs can hide it in any of them.
fn Link.change_shown(self, change: Duration, is_slower: Bool, has_quicker_syncs: Bool) -> Duration {
  calls = @calls.filter(call => call.start >= change)
  writes = calls.filter(call => is_slower and call.bytes > 4096)
  write = if has_quicker_syncs { writes.last() } else { writes.first() }
  (write else calls.first() else @calls.last())?.end else 0s
}

// The note takes two syncs, and a bundle that has just appeared needs one before it. Where syncs
// were slow already, a publish may make its other three before it's seen to be late.
test "after any change of pace, the final note is saved if there's time once the change has shown" (
  load: Load,
  before: (AnySpeed, SlowSync?),
  later: (AnySpeed, AnySync),
  change: Change,
  syncs_folders: Bool,
) {
  storage = Link {
    ..link([(0s, Int(before.0)), (10ms * change, Int(later.0))]),
    syncs: [(0s, 1ms * (before.1 else 30)), (10ms * change, 1ms * later.1)],
    syncs_folders,
  }

  (outcome, after) = run_minute(load.bundles(), storage)
  syncs = if before.1 is none { 3 } else { 6 }
  size = note.provisional(Clock.now(), load.bundles()).size
  note_time = 1ms * later.1 * syncs + 1ms * size / later.0
  shown = after.change_shown(10ms * change, later.0 < before.0, later.1 < (before.1 else 30))
  if max(shown, 45s) + note_time <= 59.5s {
    expect outcome is not :no_final_note(_) and after.has_final_note()
  }
}

test "the final note is saved when syncs take a third of the last fifteen seconds" {
  storage = Link { ..healthy(), syncs: [(0s, 30ms), (44s + 100ms * each(0..=10), 4.7s)] }
  (outcome, after) = run_minute(Load.one_file.bundles(), storage)
  expect outcome is :essentials_delivered and after.has_final_note()
}

test "if the storage dies after a stall has passed, the provisional note is the one that stays" {
  storage = storage_at([(0s, 100), (30s, 0), (38s, 100), (50s, 0)])
  (outcome, after) = run_minute(Load.one_file.bundles(), storage)
  expect after.calls.any(call => call.bytes > 4096 and 49s < call.end < 50s)
  expect outcome is :no_final_note(_) and after.note.contains("Copying did not finish.")
}

// The stalled call ends the copying, so the run goes through a final note and then resumes.
test "wherever the storage dies after a stall, the run ends on time with a true note" {
  (_, survived) = run_minute(Load.one_file.bundles(), stalled(30s, 38s))
  expect survived.notes.count(text => text.contains("Bundles here")) == 2

  for call in survived.calls.filter(call => call.start >= 38s) {
    for death in [call.start, call.end] {
      _ = run_minute(
        Load.one_file.bundles(),
        storage_at([(0s, 100), (30s, 0), (38s, 100), (death, 0)]),
      )
    }
  }
}

test "the final note has room when the storage fills up after a stall" {
  storage = Link { ..stalled(20s, 30s), capacity: 250_000 }
  (outcome, after) = run_minute(List.filled_by(260, i => optional("b{i}", 1)), storage)
  expect after.notes.count(text => text.contains("Bundles here")) == 2
  expect outcome is :essentials_delivered and after.note.contains("not enough room")
}

test "the final note has the room and the time to name every incomplete folder" {
  incomplete = List.filled_by(100, i => edition("a", 7 + i, :full))
  (storage, bundles) = each(
    (Link { ..healthy(), capacity: 30_000 }, List.filled_by(30, i => optional("b{i}", 1))),
    (Link { ..stalled(1s, 30s), capacity: 30_000 }, List.filled_by(30, i => optional("b{i}", 1))),
    (storage_at([(0s, 2)]), List.filled(1, optional("b", 1000))),
  )
  (outcome, _) = run_minute([essential("a", 1)] + bundles, Link { ..storage, incomplete })
  expect outcome is :essentials_delivered
}

test "a failure just after a stall doesn't end the copying" {
  failure = 38s + 30ms * each(0..20)
  storage = Link { ..stalled(30s, 38s), outage: (failure, failure + 100ms) }
  (_, after) = run_minute(Load.one_file.bundles(), storage)
  expect after.copied_until >= 55s
}

// The stall comes after the move, in the fifth sync of a folder, which makes the move safe.
test "a bundle whose move was cut off, but went through, isn't reported as omitted" {
  (_, plain) = run_minute([essential("a", 100)], healthy())
  move = plain.calls.filter(call => call.bytes == 0)[4].start
  (outcome, after) = run_minute([essential("a", 100)], stalled(move + 1ms, each(20s, 59s)))
  expect outcome is :essentials_delivered and summary(after.present) == "a full"
  expect after.notes.all(text => not text.contains("OMITTED"))
}

test "a bundle that's slow to publish, on storage that isn't slow, still arrives" {
  (_, after) = run_minute([essential("a", 100)], Link { ..healthy(), checking_time: 15s })
  expect summary(after.present) == "a full" and after.note.contains("Nothing was omitted.")

  // It couldn't know that the storage wasn't slow, so it cut the first try short for the note.
  expect after.notes.count(text => text.contains("Bundles here")) == 2
}

test "no piece is begun that would hold up the note" {
  speed = each(1, 2, 5, 10)
  (outcome, after) = run_minute([optional("a", 1000)], storage_at([(0s, speed)]))
  expect outcome is :essentials_delivered and not after.is_open and after.copied_until >= 50s
}

type ModestSync = Int where 1 <= it <= 1000  // in ms

test "with syncs of up to a second, there's time to tidy up too" (
  load: Load,
  sync: ModestSync,
  change: Change,
) {
  expect_tidy(load, 1ms * sync, 10ms * change)
}

test "there's time to tidy up when the copying has gone on after slower syncs cut a removal short" {
  expect_tidy(:upgrades, 788ms, 37.54s)
  expect_tidy(:upgrades, 651ms, 43.43s)
  expect_tidy(:upgrades, 950ms, 30.69s)
}

fn expect_tidy(load: Load, sync: Duration, change: Duration) {
  (_, after) = run_minute(load.bundles(), Link { ..healthy(), syncs: [(0s, 30ms), (change, sync)] })
  expect after.has_final_note() and not after.is_open
  expect has_one_for_each_subject(after.present)
}

// The drawn test found these, where a change in one of the two costs looks like one in the other.
test "the final note is saved when the speed and the syncs change together" {
  (load, change, before, later, syncs_folders) = each(
    (Load.one_file, 17.14s, (2047, 3421ms), (2, 1ms), true),
    (Load.one_file, 11.95s, (16, 2405ms), (2, 1ms), false),
    (Load.small_bundles, 6.56s, (16, 2023ms), (4, 3101ms), true),
    (Load.one_file, 16.29s, (1, 1917ms), (10, 832ms), true),
    (Load.one_file, 19.35s, (2, 2769ms), (10, 1076ms), true),
    (Load.one_file, 20.97s, (4, 30ms), (1012, 2891ms), true),
  )
  storage = Link {
    ..link([(0s, before.0), (change, later.0)]),
    syncs: [(0s, before.1), (change, later.1)],
    syncs_folders,
  }

  expect run_minute(load.bundles(), storage).0 is :essentials_delivered
}

test "no piece holds up the note when the syncs turn out quicker than a slow probe made them look" {
  storage = Link {
    ..link([(0s, 1), (12.43s, 2)]),
    syncs: [(0s, 1417ms), (12.43s, 1112ms)],
    syncs_folders: false,
  }

  (outcome, after) = run_minute(Load.one_file.bundles(), storage)
  expect outcome is :essentials_omitted and after.has_final_note()
}

// Each is a folder with checksums, and its size in kB.
fn holding(folders: [(Edition, Int, Condition)]) -> Link { with_folders(healthy(), folders) }

fn with_folders(take storage: Link, folders: [(Edition, Int, Condition)]) -> Link {
  for (edition, size, condition) in folders { storage.add_summed(edition, size, condition) }
  storage
}

fn full(place: Str, hour: Int = 6) -> Edition { edition(place, hour, :full) }

test "a damaged essential bundle is sent again after the missing one, and before the optional one" {
  bundles = [essential("a", 1000), essential("b", 4), optional("c", 500)]
  (outcome, after) = run_minute(bundles, holding([(full("a"), 1000, :changed)]))
  expect after.story() == "copy b full, read a full, copy a full, copy c full"
  expect outcome is :essentials_delivered
  expect after.note.ends_with("Bundles here: 3 of 3. Nothing was omitted.\n")
}

test "essential folders are read before removals and copying, and optional ones after what fits" {
  bundles = [
    essential("a", 50, 5),
    essential("b", 50),
    optional("c", 50),
    optional("d", 50),
    optional("e", 50),
    optional("f", 50),
    optional("g", 90_000),
  ]
  var storage = holding([
    (edition("a", 6, :reduced), 5, :sound),
    (full("b"), 50, :sound),
    (full("c"), 50, :changed),
    (full("d"), 50, :sound),
  ])
  storage.present += [full("f"), full("f", 2)]
  (_, after) = run_minute(bundles, storage)
  expect after.story()
    == "read a reduced, read b full, remove f full 2h, copy a full, remove a reduced, "
      + "copy e full, read c full, copy c full, read d full, copy g full"
}

test "if the folder that counts is damaged, the next one that counts is read" {
  (second, story) = each(
    (Condition.sound, "read a full 7h, read a full"),
    (Condition.changed, "read a full 7h, read a full, copy a full"),
  )
  storage = holding([(full("a", 7), 50, :changed), (full("a"), 50, second)])
  (outcome, after) = run_minute([essential("a", 50)], storage)
  expect outcome is :essentials_delivered and after.story() == story
}

test "a damaged full version goes for its reduced one, unless it was only unreadable" {
  (condition, left) =
    each((Condition.changed, "a reduced"), (Condition.unreadable, "a full, a reduced"))
  bundle = Bundle { ..essential("a", 50, 5), full: ["missing"] }
  (outcome, after) = run_minute([bundle], holding([(full("a"), 50, condition)]))
  expect outcome is :essentials_delivered and summary(after.present) == left
}

test "a removal waits for the reading of the folder that's kept, which comes last" {
  (condition, ending) = each((Condition.sound, ", remove z full 2h"), (Condition.changed, ""))
  storage = holding([
    (full("z", 2), 50, :sound),
    (full("z"), 50, condition),
    (full("b"), 50, :sound),
    (full("y"), 50, :sound),
  ])
  (_, after) = run_minute([optional("a", 50), optional("b", 50)], storage)
  expect after.story() == "copy a full, read b full, read z full{ending}"
}

// z's older forecast takes up all but that many kB.
fn short_of_room(free: Int, condition: Condition = :sound) -> Link {
  storage = holding([(full("z", 2), 1000, :sound), (full("z"), 300, condition)])
  Link { ..storage, capacity: 1_300_000 + 1000 * free }
}

test "where a removal's room is wanted, the reading comes at once" {
  bundles = [each(essential("a", 200), optional("a", 200)), optional("b", 20)]
  (_, after) = run_minute(bundles, short_of_room(each(100, 0)))
  expect after.story() == "read z full, remove z full 2h, copy a full, copy b full"
}

test "the reading also comes at once if only a write shows that the room is wanted" {
  bundles = [each(essential("a", 200), optional("a", 200)), optional("b", 20)]
  (_, after) = run_minute(bundles, Link { ..short_of_room(100), unusable_room: 1 << 40 })
  expect after.story().starts_with("copy a full, read z full")
  expect summary(after.worked_on) == "a full, b full"
    and summary(after.published) == "a full, b full"
}

test "however badly its room is wanted, no folder goes for a damaged one, which is read once" {
  free = each(100, 0)
  storage = Link {
    ..short_of_room(free, each(:changed, :unreadable)),
    unusable_room: each(0, 1 << 40),
  }

  (outcome, after) = run_minute([essential("a", 200)], storage)
  expect after.present == storage.present and after.is_found_damaged(full("z"))
  expect if free == 0 { outcome is :not_started(_) } else { after.note.contains("not enough room") }
}

test "a reading that can't be finished or never returns gives way, and its bundle is not checked" {
  older = full("a", 2)
  storage = holding([(older, 50, :sound), (full("a"), 20_000, each(:sound, :hanging))])
  (outcome, after) = run_minute([essential("a", 20_000), optional("b", 500)], storage)
  expect outcome is :essentials_delivered and after.present == [older, full("a"), full("b")]
  expect after.story().starts_with("read a full, copy b full") and not after.is_open
  expect after.note.ends_with("""
    Bundles here: 2 of 2. Nothing was omitted.

    NOT CHECKED
    - ESSENTIAL a forecast for 2027-03-02: not enough time.

    IGNORE THESE FOLDERS IF THEY ARE HERE
    - {older.folder_name()}: outdated.

    """)
}

test "a reading that gives way costs the other work two seconds at most" {
  storage = holding([(full("a"), each(6000, 20_000), :sound), (full("b"), 500, :changed)])
  (_, after) = run_minute([essential("a", 1), essential("b", 500), optional("c", 4200)], storage)
  expect summary(after.published) == "b full, c full"
}

test "a reading that only just fits is finished, even with slow lookups" {
  (speed, looking_time, size) = each((100, 0s, 5300), (2000, 100ms, 80_000))
  storage =
    with_folders(Link { ..storage_at([(0s, speed)]), looking_time }, [(full("a"), size, :sound)])
  (_, after) = run_minute([essential("a", size), optional("b", 1)], storage)
  expect after.story() == "read a full, copy b full" and after.found.has(full("a"))
}

test "a reading that has given way goes on from there when the speed rises" {
  storage = with_folders(storage_at([(0s, 100), (30s, 5000)]), [(full("a"), 20_000, :changed)])
  (_, after) = run_minute([essential("a", 20_000), optional("b", 500)], storage)
  expect after.story() == "read a full, copy b full, read a full, copy a full"
  expect after.note.ends_with("Nothing was omitted.\n")
}

test "a stall or an outage in a reading doesn't make it give way, or damage its folder" {
  (from, length) = (500ms * each(0..20), each(3s, 12s, 30s))
  link = each(stalled(from, from + length), Link { ..healthy(), outage: (from, from + length) })
  storage = with_folders(link, [(full("a"), 1000, :sound)])
  (_, after) = run_minute([essential("a", 1000), optional("b", 90_000)], storage)
  expect after.story() == "read a full, copy b full" and after.found.has(full("a"))
}

test "a stall in the copying doesn't let an optional folder's reading take a bundle's time" {
  from = 250ms * each(0..30)
  storage = with_folders(stalled(from, from + each(4s, 12s)), [(full("a"), 3500, :sound)])
  (_, after) = run_minute([optional("a", 3500), optional("b", 500), optional("c", 3000)], storage)
  expect summary(after.published) == "b full, c full"
}

test "a reading for room that can't be finished leaves the time to a bundle that has room" {
  free = each(100, 0)
  storage = holding([(full("z", 2), 1000, :sound), (full("z"), 20_000, each(:sound, :hanging))])
  bundles = [essential("a", 200), optional("b", 20)]
  (outcome, after) = run_minute(bundles, Link { ..storage, capacity: 21_000_000 + 1000 * free })
  expect if free == 0 { outcome is :not_started(_) } else { summary(after.published) == "b full" }
}

type ReadingSync = Int where 1 <= it <= 4000  // in ms

test "however syncs slow down during a reading, the final note is saved" (
  sync: ReadingSync,
  change: Change,
  speed: Speed,
) {
  link = Link {
    ..storage_at([(0s, min(speed, 300))]),
    syncs: [(0s, 30ms), (10ms * change, 1ms * sync)],
  }

  (outcome, _) = run_minute([essential("a", 1)], with_folders(link, [(full("a"), 20_000, :sound)]))
  expect outcome is :essentials_delivered
}

test "no piece of a reading holds up the note" {
  storage = with_folders(storage_at([(0s, each(1, 2, 5, 10))]), [(full("a"), 1000, :sound)])
  (outcome, after) = run_minute([essential("a", 1000), optional("b", each(1, 30))], storage)
  expect outcome is :essentials_delivered and not after.is_open
}

type Stored = (Version, Condition)

// There's time to send and read everything.
test "on healthy storage no damage is left, and nothing is read while an essential bundle waits" (
  camps: [(Bool, Brief, Brief?, Stored?); 5],
) {
  var storage = healthy(), bundles = List<Bundle>(), missing = Set<Text>()
  for i, (is_essential, size, reduced, stored) in camps {
    bundles.push(Bundle { ..optional("p{i}", size, reduced), essential: is_essential })
    if stored is some((version, condition)) {
      storage.add_summed(
        edition("p{i}", 6, version),
        size,
        if condition is :hanging { :sound } else { condition },
      )
    } else if is_essential {
      missing.add("p{i}")
    }
  }

  (_, after) = run_minute(bundles, storage)
  expect Set.of(after.present) == Set.of(issued_at(6, bundles))
  expect after.summed.all((edition, _) => after.found.get(edition) == :sound)
  for (action, edition) in after.events {
    place: Text = edition.subject.place
    if action == "copy" { missing.swap_remove(place) }
    if action != "read" { continue }
    expect missing.is_empty()
    is_essential = bundles.any(bundle => bundle.essential and bundle.place == place)
    if is_essential and after.found.get(edition) != :sound { missing.add(place) }
  }
}

// The stall comes at each of the replacement's syncs in turn, and lasts until there's only time for
// the note. `run_minute` compares the note with what's there.
test "a damaged folder whose replacement was cut off is only reported if that went through" {
  folders: [(Edition, Int, Condition)] = [(full("a"), 100, :changed)]
  (_, plain) = run_minute([essential("a", 100)], holding(folders))
  step = each(0..4)
  from = plain.calls.filter(call => call.bytes == 0).last_items(6)[step].start
  (outcome, after) =
    run_minute([essential("a", 100)], with_folders(stalled(from + 1ms, 59s), folders))
  expect after.has_final_note() and (outcome is :essentials_delivered) == (step >= 2)
}

type Hour = Int where 5 <= it <= 7  // The bundles are issued at 6.
type Kilobytes = Int where 0 <= it <= 3000
type Instant = Int where 0 <= it <= 6000  // in hundredths of a second

// A bundle, and what the folder has for its subject beforehand.
data Errand {
  is_essential: Bool,
  full: Kilobytes,
  reduced: Kilobytes?,
  failing: Version?,
  there: [(Hour, Version)?; 2],
  emptied: (Hour, Version)?,
  checksums: [Condition?; 2],  // for those that are there
}

data Spell { from: Instant, speed: SpeedOrNone, sync: ModestSync }

// `run_minute` and the link check the deadline, the notes and each removal.
test "whatever the folder had and the storage does, no forecast is lost or replaced by an older one" (
  errands: [Errand; 4],
  spells: [Spell; 3],
  outage: (Instant, Instant),
  room: Kilobytes?,
) {
  var storage = Link { ..healthy(), outage: (10ms * outage.0, 10ms * outage.1) }
  for spell in spells.sorted_by(spell => spell.from) {
    storage.speeds.push((10ms * spell.from, Int(spell.speed)))
    storage.syncs.push((10ms * spell.from, 1ms * spell.sync))
  }

  var bundles = List<Bundle>()
  for i, errand in errands {
    bundle = optional("p{i}", errand.full, errand.reduced)
    bundles.push(Bundle { ..bundle, essential: errand.is_essential })
    if errand.failing is some(version) { storage.failing.push(edition("p{i}", 6, version)) }
    for at, folder in errand.there {
      (hour, version) = folder else continue
      if errand.checksums[at] is some(condition) {
        storage.add_summed(edition("p{i}", hour, version), 500, condition)
      }

      storage.present.push_unique(edition("p{i}", hour, version))
      storage.sizes[edition("p{i}", hour, version)] = 500_000
    }

    if errand.emptied is some((hour, version))
        and not storage.present.has(edition("p{i}", hour, version)) {
      storage.incomplete.push(edition("p{i}", hour, version))
    }
  }

  if room is some(size) {
    storage.capacity = storage.sizes.values().sum() + 1000 * size
  }

  (_, after) = run_minute(bundles, storage)
  for had in storage.present {
    expect after.present.any(kept => kept.subject == had.subject and kept.issued >= had.issued)
    if after.found.get(had) is some(:changed | :unreadable) { continue }  // It counts as no bundle.
    expect not after.published.any(sent => sent.subject == had.subject and sent.issued < had.issued)
  }
}
