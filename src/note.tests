import ./draft { Draft }
import ./forecast { Edition }
import ./job { Attempt }
import ./link { essential, optional }
import ./samples { at_hour, edition }

fn unfinished() -> Attempt {
  :open(Draft.of(edition("a", 6, :full), []) else panic("it's empty"))
}

test "the note gives each omission and each downgrade, with its reason" {
  jobs = [
    Job { bundle: essential("a", 9, 1), present: [edition("a", 6, :reduced)], full: unfinished() },
    Job { bundle: essential("b", 9), present: [edition("b", 2, :full)], full: unfinished() },
    Job { bundle: optional("c", 9), present: [edition("c", 6, :full)] },
    Job { bundle: optional("d", 9), present: [edition("d", 7, :reduced)] },
    Job {
      bundle: optional("e", 9, 1),
      present: [],
      full: :ruled_out(:unreadable),
      reduced: unfinished(),
    },
    Job { bundle: optional("f", 9), present: [] },
  ]
  expect final(at_hour(9), jobs, :no_time) == """
    FORECASTS as of 2027-03-01 09:00 UTC
    Bundles here: 3 of 6.

    OMITTED
    - ESSENTIAL b forecast for 2027-03-02: not enough time. The one here is OLDER, issued 2027-03-01 02:00 UTC.
    - e forecast for 2027-03-02: its files couldn't be read (reduced: not enough time).
    - f forecast for 2027-03-02: something else took it out of the folder.

    REDUCED VERSION ONLY
    - ESSENTIAL a forecast for 2027-03-02: not enough time.

    """
}

test "of two older forecasts, the note tells of the one that will stay" {
  job = Job {
    bundle: optional("a", 9),
    present: [edition("a", 4, :reduced), edition("a", 2, :full)],
  }

  expect final(at_hour(9), [job], :no_time).ends_with("""
    OLDER, issued 2027-03-01 04:00 UTC.

    IGNORE THESE FOLDERS IF THEY ARE HERE
    - 2027-03-02_a_forecast_issued-2027-03-01T020000Z_full: outdated.

    """)
}

test "the note ends with the outdated and incomplete folders, sorted by name" {
  jobs = [
    Job {
      bundle: essential("b", 9, 1),
      present: [edition("b", 6, :reduced), edition("b", 2, :full)],
      incomplete: [edition("b", 7, :full), edition("b", 1, :full)],
      full: unfinished(),
    },
    Job {
      bundle: optional("a", 9, 1),
      present: [edition("a", 6, :reduced), edition("a", 6, :full)],
    },
  ]
  expect final(at_hour(9), jobs, :no_time) == """
    FORECASTS as of 2027-03-01 09:00 UTC
    Bundles here: 2 of 2. Nothing was omitted.

    REDUCED VERSION ONLY
    - ESSENTIAL b forecast for 2027-03-02: not enough time.

    IGNORE THESE FOLDERS IF THEY ARE HERE
    - 2027-03-02_a_forecast_issued-2027-03-01T060000Z_reduced: outdated.
    - 2027-03-02_b_forecast_issued-2027-03-01T010000Z_full: incomplete.
    - 2027-03-02_b_forecast_issued-2027-03-01T020000Z_full: outdated.
    - 2027-03-02_b_forecast_issued-2027-03-01T070000Z_full: incomplete.

    """
}

test "a bundle whose folder is unread is there but not checked, and a damaged folder is named" {
  (reduced, older) = (edition("a", 6, :reduced), edition("b", 2, :full))
  jobs = [
    Job {
      bundle: essential("a", 9, 1),
      present: [reduced],
      damaged: [edition("a", 6, :full)],
      unread: [reduced],
      full: unfinished(),
    },
    Job { bundle: optional("b", 9), present: [older, edition("b", 6, :full)], unread: [older] },
  ]
  expect final(at_hour(9), jobs, :stopped) == """
    FORECASTS as of 2027-03-01 09:00 UTC
    Bundles here: 2 of 2. Nothing was omitted.

    REDUCED VERSION ONLY
    - ESSENTIAL a forecast for 2027-03-02: the copying was stopped early.

    NOT CHECKED
    - ESSENTIAL a forecast for 2027-03-02: the copying was stopped early.

    IGNORE THESE FOLDERS IF THEY ARE HERE
    - 2027-03-02_a_forecast_issued-2027-03-01T060000Z_full: damaged.
    - 2027-03-02_b_forecast_issued-2027-03-01T020000Z_full: outdated.

    """
}

test "the note says so when nothing was omitted" {
  jobs = [Job { bundle: optional("a", 9), present: [edition("a", 6, :full)] }]
  expect final(at_hour(9), jobs, :no_time)
    == "FORECASTS as of 2027-03-01 09:00 UTC\nBundles here: 1 of 1. Nothing was omitted.\n"
}

test "the provisional note lists everything that's due" {
  expect provisional(at_hour(9), [essential("a", 9), optional("b", 9)]) == """
    FORECASTS as of 2027-03-01 09:00 UTC
    Copying did not finish. Any of these that has no folder here was omitted:
    - ESSENTIAL a forecast for 2027-03-02, issued 2027-03-01 06:00 UTC
    - b forecast for 2027-03-02, issued 2027-03-01 06:00 UTC

    """
}

type NameLength = Int where 1 <= it <= 200
type Few = Int where 0 <= it <= 3

test "the room that's kept for the note is enough, whatever is delivered and left" (
  full: Reason,
  reduced: Reason,
  length: NameLength,
  whole: Few,
  incomplete: Few,
  delivered: Set<Version>,
) {
  bundle = Bundle { ..essential("a".repeat(length), 9, 1), essential: each(true, false) }
  older =
    List.filled_by(6, i => Edition { ..bundle.edition(:reduced), issued: at_hour(0) + 1ms * i })
  before = Job {
    bundle,
    present: copy older[..whole],
    incomplete: copy older[3..][..incomplete],
    full: :ruled_out(full),
    reduced: :ruled_out(reduced),
  }

  after = Job {
    ..before,
    present: before.present + delivered.map(version => bundle.edition(version)),
  }

  expect final(at_hour(9), List.filled(50, after), :no_time).size
    <= max_size(List.filled(50, bundle)) + extra_size(List.filled(50, before))
}

type Hour = Int where 5 <= it <= 7
type Fate = unread | right | damaged

test "the room that's kept for the note is enough, whatever the reading finds" (
  reason: Reason,
  length: NameLength,
  folders: Map<(Hour, Version), Fate>,
  delivered: Set<Version>,
) {
  bundle = Bundle { ..essential("a".repeat(length), 9, 1), essential: each(true, false) }
  editions = folders.keys().map(((hour, version)) => edition(bundle.place, hour, version))
  before = Job {
    bundle,
    present: editions,
    unread: editions,
    full: :ruled_out(reason),
    reduced: :ruled_out(:removed),
  }

  var after = copy before
  for index, fate in folders.values() {
    if fate is not :unread { after.record_reading(editions[index], fate is :right) }
  }

  for version in delivered {
    after.present.push_unique(bundle.edition(version))
    after.damaged.retain(other => other != bundle.edition(version))
  }

  jobs = each(1, 50)
  expect final(at_hour(9), List.filled(jobs, after), :stopped).size
    <= max_size(List.filled(jobs, bundle)) + extra_size(List.filled(jobs, before))
}
