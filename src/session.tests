// The tests in session_tests/ make whole runs of a minute, on a simulated link. This has what they
// share: the checks that every run is held to, and some common storage and bundles.
import ./link { Condition, Link, essential, link, optional }
import ./samples { edition }

pub type Brief = Int where 1 <= it <= 200   // in kB
pub type Modest = Int where 1 <= it <= 300  // in kB
pub type Slack = Int where 0 <= it <= 200   // in kB
pub type Speed = Int where 10 <= it <= 5000
pub type SpeedOrNone = Int where 0 <= it <= 100
pub type QuickSync = Int where 1 <= it <= 300    // in ms
pub type ModestSync = Int where 1 <= it <= 1000  // in ms
pub type Kilobytes = Int where 0 <= it <= 3000

pub fn storage_at(speeds: [(Duration, Int)], sync: Duration = 30ms) -> Link {
  Link { ..link(speeds), syncs: [(0s, sync)] }
}

pub fn healthy() -> Link { storage_at([(0s, 100)]) }

// Every run is held to the deadline and to a true note, whatever else its test looks at.
pub fn run_minute(bundles: [Bundle], take storage: Link) -> (Outcome, Link) {
  outcome = run(edit storage, bundles, storage.start + 1m)
  expect storage.now() <= 1m
  expect_true_notes(bundles, outcome, storage)
  (outcome, storage)
}

fn expect_true_notes(bundles: [Bundle], outcome: Outcome, storage: Link) {
  // The storage could have died, or filled up, in any piece.
  for (text, kept_room) in storage.while_copying {
    expect_provisional(text, bundles)
    expect kept_room >= note.max_size(bundles)
  }

  if outcome is :not_started(_) {
    expect storage.worked_on.is_empty()
    return
  }

  if not storage.has_final_note() {
    expect outcome is :no_final_note(_)
    return expect_provisional(storage.note, bundles)
  }

  missing = bundles.filter(bundle => storage.editions_for(bundle).is_empty())
  reduced = bundles.filter(bundle => storage.editions_for(bundle) == [bundle.edition(:reduced)])
  expect storage.note.contains("Bundles here: {bundles.size - missing.size} of {bundles.size}.")
  expect places_under("OMITTED", storage.note) == missing.map(bundle => "{bundle.place}")
  expect places_under("REDUCED VERSION ONLY", storage.note)
    == reduced.map(bundle => "{bundle.place}")

  unchecked = bundles.filter(bundle => {
    storage.editions_for(bundle).max_by(it => (it.issued, it.version is :full)) is some(best)
      and storage.summed.has(best)
      and not storage.found.has(best)
  })

  expect places_under("NOT CHECKED", storage.note) == unchecked.map(bundle => "{bundle.place}")

  // Each folder of a listed subject is either the one to read, or is named as one to ignore.
  for bundle in bundles {
    folders = storage.present.filter(edition => edition.subject == bundle.subject())
    whole = folders.filter(edition => not storage.is_found_damaged(edition))
    for edition in folders {
      expect storage.note.contains("- {edition.folder_name()}: damaged.\n")
        == not whole.has(edition)
    }

    best = whole.max_by(edition => (edition.issued, edition.version is :full))
    for edition in whole {
      expect storage.note.contains("- {edition.folder_name()}: outdated.\n") == (edition != best)
      expect not storage.note.contains("{edition.folder_name()}: incomplete")
    }

    for edition in storage.incomplete.filter(edition => edition.subject == bundle.subject()) {
      expect storage.note.contains("- {edition.folder_name()}: incomplete.\n")
    }
  }

  if outcome is not :no_final_note(_) {
    expect (outcome is :essentials_omitted) == missing.any(bundle => bundle.essential)
  }
}

fn expect_provisional(text: Str, bundles: [Bundle]) {
  expect places_under("Any of these that has no folder here was omitted:", text)
    == bundles.map(bundle => "{bundle.place}")
}

// Returns the places that a note lists below that heading.
fn places_under(heading: Str, text: Str) -> List<Text> {
  section = (text.cut_text("{heading}\n").1 else return []).cut_text("\n\n").0
  section.lines().map(line => copy line.trim_prefix("- ").trim_prefix("ESSENTIAL ").cut(' ').0)
}

pub fn six_camps() -> List<Bundle> { List.filled_by(6, i => essential("camp-{i + 1}", 4)) }

pub fn issued_at(hour: Int, bundles: [Bundle]) -> List<Edition> {
  bundles.map(bundle => edition(bundle.place, hour, :full))
}

pub fn has_one_for_each_subject(editions: [Edition]) -> Bool {
  Set.of(editions.map(edition => edition.subject)).size == editions.size
}

pub fn stalled(from: Duration, until: Duration) -> Link {
  storage_at([(0s, 100), (from, 0), (until, 100)])
}

// Each is more than a minute's work. They spend their time on different kinds of call.
pub type Load = one_file | small_bundles | upgrades

pub fn Load.bundles(self) -> List<Bundle> {
  match self {
    :one_file => [essential("a", 100), optional("b", 1_000_000)]
    :small_bundles => List.filled_by(60, i => optional("b{i}", 10)) + [optional("c", 1_000_000)]
    :upgrades => List.filled_by(40, i => essential("a{i}", 150, 3)) + [optional("c", 1_000_000)]
  }
}

pub fn with_folders(take storage: Link, folders: [(Edition, Int, Condition)]) -> Link {
  for (edition, size, condition) in folders { storage.add_summed(edition, size, condition) }
  storage
}

pub fn full(place: Str, hour: Int = 6) -> Edition { edition(place, hour, :full) }
