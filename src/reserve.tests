fn deadline() -> MonotonicTime { Clock.monotonic() + 1h }

// The storage does 1,000 bytes a second, and has just written two probes with syncs of that length.
fn measured(window: Duration, sync: Duration, note_size: Size = 500) -> Reserve {
  var reserve = Reserve.new(deadline(), window, note_size)
  for _ in 0..2 { reserve.record_piece(1000, 1s + sync, 1000.0) }
  reserve
}

fn Reserve.kept(self) -> Duration { @deadline - @cutoff() }
fn Reserve.kept_for_safety(self) -> Duration { @deadline - @safe_cutoff() }

test "a thirtieth of the time or a second is kept, with six syncs and twice the note's bytes" {
  expect measured(5m, 100ms).kept() == 10s + 600ms + 1s
  expect measured(15s, 100ms).kept() == 1s + 600ms + 1s
  expect measured(5m, 2s, 4000).kept() == 10s + 12s + 8s
}

test "so is the time of two listings, by the quickest one without its sync" {
  var reserve = measured(5m, 100ms)
  for elapsed in [9s, 3.1s, 20s] { reserve.record_listing(elapsed) }
  expect reserve.kept() == measured(5m, 100ms).kept() + 6s
}

test "more than half of the time is only kept if the note can't do with less" {
  expect measured(1m, 6s).kept() == 30s
  expect measured(1m, 10s).kept() == 40s + 500ms
}

test "one late write moves only the safe cutoff, a second moves both, and a quick one undoes it" {
  var reserve = measured(1m, 0s)
  reserve.record_piece(1000, 4s, 250.0)  // The meter has put the delay down to the speed.
  expect reserve.kept() == 2s + 4s and reserve.kept_for_safety() == 2s + 18s + 4s

  reserve = measured(1m, 0s)
  for _ in 0..2 { reserve.record_piece(1000, 4s, 1000.0) }
  expect reserve.kept() == 21s and reserve.kept_for_safety() == 21s
  reserve.record_piece(1000, 1s, 1000.0)
  expect reserve.kept() == 3s and reserve.kept_for_safety() == 3s
}

test "another call that's late may have been late in one sync, and one that's quick shows nothing" {
  var reserve = measured(1m, 1s)
  reserve.record_other(4, 5s)
  reserve.record_other(4, 0s)
  expect reserve.kept() == 9s and reserve.kept_for_safety() == 15s
}

test "a probe is needed once a piece's time, if it was all its sync, would put the note at risk" {
  var reserve = measured(1m, 0s)
  reserve.record_piece(5000, 5s, 1000.0)
  expect not reserve.needs_probe(deadline() - 23s) and reserve.needs_probe(deadline() - 22s)
  reserve.record_piece(block_size, 5s, 1000.0)
  expect not reserve.needs_probe(deadline() - 3s)
}

test "a call is waited for by its syncs and a sixth of what's left, but never past the cutoff" {
  reserve = measured(1m, 1s)
  expect reserve.patience(4, reserve.safe_cutoff() - 30s) == 4s + 5s
  expect reserve.patience(4, reserve.safe_cutoff() - 9s) == 4s + 2s
  expect reserve.patience(4, reserve.safe_cutoff() - 1s) == 1s
  expect reserve.patience(4, reserve.safe_cutoff() + 1s) == 0s
}

test "the copying only resumes with time for the provisional note, a block and two seconds more" {
  reserve = measured(1m, 1s)
  latest = reserve.safe_cutoff() - 3s - 1ms * (500 + block_size) - 2s
  expect reserve.has_time_to_resume(latest - 1ms, 0s)
  expect not reserve.has_time_to_resume(latest + 1ms, 0s)
}

test "nor does it resume unless both notes would fit if the probe's time was all its sync" {
  reserve = measured(1m, 0s)
  expect reserve.has_time_to_resume(deadline() - 15s, 3s)
  expect not reserve.has_time_to_resume(deadline() - 14s, 3s)
}
