import ./draft { Draft }
import ./forecast { Edition }
import ./inventory { knowing }
import ./job { Attempt }
import ./link { essential, optional }
import ./samples { at_hour, edition }

const whole = Facts { look: :with_checksums, finding: :right }
const incomplete = Facts { look: :incomplete }
const unread = Facts { look: :with_checksums }

fn damaged() -> Facts {
  Facts { look: :with_checksums, finding: :damaged("summit.txt") }
}

fn unfinished() -> Attempt {
  :open(Draft.of(edition("a", 6, :full), []) else panic("it's empty"))
}

// A bundle, and how the attempts at its versions stand.
data Tried { bundle: Bundle, full: Attempt = :absent, reduced: Attempt = :absent }

fn Tried.job(self, folders: Inventory) -> Job {
  var job = Job.new(@bundle, folders)
  (job.full, job.reduced, job.preparation) = (@full, @reduced, :done)
  job
}

fn final_for(tried: [Tried], folders: [(Edition, Facts)], cut_off: Reason = :no_time) -> Text {
  known = knowing(Map.of_pairs(folders))
  final(at_hour(9), tried.map(it => it.job(known)), known, cut_off)
}

fn room_for(tried: [Tried], folders: [(Edition, Facts)]) -> Size {
  known = knowing(Map.of_pairs(folders))
  max_size(tried.map(it => it.bundle)) + extra_size(tried.map(it => it.job(known)), known)
}

test "the note gives each omission and each downgrade, with its reason" {
  tried = [
    Tried { bundle: essential("a", 9, 1), full: unfinished() },
    Tried { bundle: essential("b", 9), full: unfinished() },
    Tried { bundle: optional("c", 9) },
    Tried { bundle: optional("d", 9) },
    Tried { bundle: optional("e", 9, 1), full: :ruled_out(:unreadable), reduced: unfinished() },
    Tried { bundle: optional("f", 9) },
  ]
  folders = [
    (edition("a", 6, :reduced), whole),
    (edition("b", 2, :full), whole),
    (edition("c", 6, :full), whole),
    (edition("d", 7, :reduced), whole),
  ]
  expect final_for(tried, folders) == """
    FORECASTS as of 2027-03-01 09:00 UTC
    Bundles here: 3 of 6.

    OMITTED
    - ESSENTIAL b forecast for 2027-03-02: not enough time. The one here is OLDER, issued 2027-03-01 02:00 UTC.
    - e forecast for 2027-03-02: its files couldn't be read (reduced: not enough time).
    - f forecast for 2027-03-02: something else took it out of the folder.

    REDUCED VERSION ONLY
    - ESSENTIAL a forecast for 2027-03-02: not enough time.

    """
}

test "of two older forecasts, the note tells of the one that will stay" {
  folders = [(edition("a", 4, :reduced), whole), (edition("a", 2, :full), whole)]
  expect final_for([Tried { bundle: optional("a", 9) }], folders).ends_with("""
    OLDER, issued 2027-03-01 04:00 UTC.

    IGNORE THESE FOLDERS IF THEY ARE HERE
    - 2027-03-02_a_forecast_issued-2027-03-01T020000Z_full: outdated.

    """)
}

test "the note ends with the outdated and incomplete folders, sorted by name" {
  tried = [
    Tried { bundle: essential("b", 9, 1), full: unfinished() },
    Tried { bundle: optional("a", 9, 1) },
  ]
  folders = [
    (edition("b", 6, :reduced), whole),
    (edition("b", 2, :full), whole),
    (edition("b", 7, :full), incomplete),
    (edition("b", 1, :full), incomplete),
    (edition("a", 6, :reduced), whole),
    (edition("a", 6, :full), whole),
  ]
  expect final_for(tried, folders) == """
    FORECASTS as of 2027-03-01 09:00 UTC
    Bundles here: 2 of 2. Nothing was omitted.

    REDUCED VERSION ONLY
    - ESSENTIAL b forecast for 2027-03-02: not enough time.

    IGNORE THESE FOLDERS IF THEY ARE HERE
    - 2027-03-02_a_forecast_issued-2027-03-01T060000Z_reduced: outdated.
    - 2027-03-02_b_forecast_issued-2027-03-01T010000Z_full: incomplete.
    - 2027-03-02_b_forecast_issued-2027-03-01T020000Z_full: outdated.
    - 2027-03-02_b_forecast_issued-2027-03-01T070000Z_full: incomplete.

    """
}

test "a bundle whose folder is unread is there but not checked, and a damaged folder is named" {
  tried = [
    Tried { bundle: essential("a", 9, 1), full: unfinished() },
    Tried { bundle: optional("b", 9) },
  ]
  folders = [
    (edition("a", 6, :reduced), unread),
    (edition("a", 6, :full), damaged()),
    (edition("b", 2, :full), unread),
    (edition("b", 6, :full), whole),
  ]
  expect final_for(tried, folders, :stopped) == """
    FORECASTS as of 2027-03-01 09:00 UTC
    Bundles here: 2 of 2. Nothing was omitted.

    REDUCED VERSION ONLY
    - ESSENTIAL a forecast for 2027-03-02: the copying was stopped early.

    NOT CHECKED
    - ESSENTIAL a forecast for 2027-03-02: the copying was stopped early.

    IGNORE THESE FOLDERS IF THEY ARE HERE
    - 2027-03-02_a_forecast_issued-2027-03-01T060000Z_full: damaged.
    - 2027-03-02_b_forecast_issued-2027-03-01T020000Z_full: outdated.

    """
}

test "the note says so when nothing was omitted" {
  expect final_for([Tried { bundle: optional("a", 9) }], [(edition("a", 6, :full), whole)])
    == "FORECASTS as of 2027-03-01 09:00 UTC\nBundles here: 1 of 1. Nothing was omitted.\n"
}

test "the provisional note lists everything that's due" {
  expect provisional(at_hour(9), [essential("a", 9), optional("b", 9)]) == """
    FORECASTS as of 2027-03-01 09:00 UTC
    Copying did not finish. Any of these that has no folder here was omitted:
    - ESSENTIAL a forecast for 2027-03-02, issued 2027-03-01 06:00 UTC
    - b forecast for 2027-03-02, issued 2027-03-01 06:00 UTC

    """
}

type NameLength = Int where 1 <= it <= 200
type Few = Int where 0 <= it <= 3

test "the room that's kept for the note is enough, whatever is delivered and left" (
  full: Reason,
  reduced: Reason,
  length: NameLength,
  whole_count: Few,
  incomplete_count: Few,
  delivered: Set<Version>,
) {
  bundle = Bundle { ..essential("a".repeat(length), 9, 1), essential: each(true, false) }
  older =
    List.filled_by(6, i => Edition { ..bundle.edition(:reduced), issued: at_hour(0) + 1ms * i })
  tried = List.filled(50, Tried { bundle, full: :ruled_out(full), reduced: :ruled_out(reduced) })
  before = older[..whole_count].map(it => (it, whole))
    + older[3..][..incomplete_count].map(it => (it, incomplete))
  after = before + delivered.map(version => (bundle.edition(version), whole))
  expect final_for(tried, after).size <= room_for(tried, before)
}

type Hour = Int where 5 <= it <= 7
type Fate = unread | right | damaged

fn Fate.facts(self) -> Facts {
  match self {
    :unread => unread
    :right => whole
    :damaged => damaged()
  }
}

test "the room that's kept for the note is enough, whatever the reading finds" (
  reason: Reason,
  length: NameLength,
  folders: Map<(Hour, Version), Fate>,
  delivered: Set<Version>,
) {
  bundle = Bundle { ..essential("a".repeat(length), 9, 1), essential: each(true, false) }
  before = folders.map(((hour, version), _) => (edition(bundle.place, hour, version), unread))
  var after =
    folders.map(((hour, version), fate) => (edition(bundle.place, hour, version), fate.facts()))
  for version in delivered {
    after.retain(((other, _)) => other != bundle.edition(version))
    after.push((bundle.edition(version), whole))
  }

  one = Tried { bundle, full: :ruled_out(reason), reduced: :ruled_out(:removed) }
  tried = List.filled(each(1, 50), one)
  expect final_for(tried, after, :stopped).size <= room_for(tried, before)
}
