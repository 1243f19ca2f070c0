import ./draft { Draft }
import ./link { essential, optional }
import ./samples { at_hour, edition }

fn unfinished() -> Attempt {
  :open(Draft.of(edition("a", 6, :full), []) else panic("it's empty"))
}

test "the note gives each omission and each downgrade, with its reason" {
  jobs = [
    Job { bundle: essential("a", 9, 1), present: [edition("a", 6, :reduced)], full: unfinished() },
    Job { bundle: essential("b", 9), present: [edition("b", 2, :full)], full: unfinished() },
    Job { bundle: optional("c", 9), present: [edition("c", 6, :full)] },
    Job { bundle: optional("d", 9), present: [edition("d", 7, :reduced)] },
    Job {
      bundle: optional("e", 9, 1),
      present: [],
      full: :ruled_out(:unreadable),
      reduced: unfinished(),
    },
    Job { bundle: optional("f", 9), present: [] },
  ]
  expect final(at_hour(9), jobs, :no_time) == """
    FORECASTS as of 2027-03-01 09:00 UTC
    Bundles here: 3 of 6.

    OMITTED
    - ESSENTIAL b forecast for 2027-03-02: not enough time. The one here is OLDER, issued 2027-03-01 02:00 UTC.
    - e forecast for 2027-03-02: its files couldn't be read (reduced: not enough time).
    - f forecast for 2027-03-02: something else took it out of the folder.

    REDUCED VERSION ONLY
    - ESSENTIAL a forecast for 2027-03-02: not enough time.

    """
}

test "of two older forecasts, the note tells of the one that will stay" {
  job = Job {
    bundle: optional("a", 9),
    present: [edition("a", 4, :reduced), edition("a", 2, :full)],
  }

  expect final(at_hour(9), [job], :no_time).ends_with("OLDER, issued 2027-03-01 04:00 UTC.\n")
}

test "the note says so when nothing was omitted" {
  jobs = [Job { bundle: optional("a", 9), present: [edition("a", 6, :full)] }]
  expect final(at_hour(9), jobs, :no_time)
    == "FORECASTS as of 2027-03-01 09:00 UTC\nBundles here: 1 of 1. Nothing was omitted.\n"
}

test "the provisional note lists everything that's due" {
  expect provisional(at_hour(9), [essential("a", 9), optional("b", 9)]) == """
    FORECASTS as of 2027-03-01 09:00 UTC
    Copying did not finish. Any of these that has no folder here was omitted:
    - ESSENTIAL a forecast for 2027-03-02, issued 2027-03-01 06:00 UTC
    - b forecast for 2027-03-02, issued 2027-03-01 06:00 UTC

    """
}

test "the room that's kept for the note is enough" (full: Reason, reduced: Reason) {
  bundle = essential("a", 9, 1)
  job = Job {
    bundle,
    present: [edition("a", 2, :full)],
    full: :ruled_out(full),
    reduced: :ruled_out(reduced),
  }

  expect final(at_hour(9), [job, job], :no_time).size <= max_size([bundle, bundle])
}
