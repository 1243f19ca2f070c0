fn offer(version: Version, time: Duration) -> Offer { Offer { version, time, best_case: time / 2 } }

fn optional(full: Duration, reduced: Duration? = none) -> Candidate {
  Candidate {
    is_essential: false,
    is_there: false,
    full: offer(:full, full),
    reduced: reduced.map(time => offer(:reduced, time)),
  }
}

fn essential(full: Duration, reduced: Duration? = none) -> Candidate {
  Candidate { ..optional(full, reduced), is_essential: true }
}

fn upgrade(candidate: Candidate) -> Candidate { Candidate { ..candidate, is_there: true } }

fn sized(candidate: Candidate, full: Size, reduced: Size) -> Candidate {
  Candidate {
    ..candidate,
    full: candidate.full.map(offer => Offer { ..offer, size: full }),
    reduced: candidate.reduced.map(offer => Offer { ..offer, size: reduced }),
  }
}

test "an essential bundle goes reduced first, if that has fewer bytes and can be finished" {
  expect choose([sized(essential(2s, 5s), 100, 99)], 1h) == :advance(0, :reduced)
  expect choose([sized(essential(2s, 5s), 100, 99)], 4s) == :advance(0, :full)
  expect choose([sized(essential(2s, 5s), 100, each(100, 101))], 1h) == :advance(0, :full)
  expect choose([sized(optional(5s, 2s), 100, 10)], 1h) == :advance(0, :full)
}

test "the full version goes first only where there's room for it but not for both" {
  candidates = [sized(essential(5s, 1s), 950, 100)]
  expect choose(candidates, 1h, each(950, 1049)) == :advance(0, :full)
  expect choose(candidates, 1h, each(949, 1050)) == :advance(0, :reduced)
}

test "a full version goes first only if the essential bundles could then take twice as long" {
  candidates = [sized(essential(50s, 5s), 950, 100), essential(90s, 10s)]
  expect choose(candidates, 80s, 1000) == :advance(0, :full)
  expect choose(candidates, 79s, 1000) == :advance(0, :reduced)
}

test "a full version only has to leave room for the other essential bundles' smaller versions" {
  candidates = [sized(essential(5s, 1s), 900, 200), sized(essential(5s, 1s), 5000, 100)]
  expect choose(candidates, 1h, 1000) == :advance(0, :full)
  expect choose(candidates, 1h, 999) == :advance(0, :reduced)
}

test "what has no room is tried last, but an essential bundle still keeps optional ones waiting" {
  (large, small) = (sized(essential(1s), 2000, 0), sized(optional(1s), 10, 0))
  expect choose([large, sized(essential(1s), 1000, 0)], 1m, 1000) == :advance(1, :full)
  expect choose([large, small], 1m, 1000) == :advance(0, :full)
  expect choose([upgrade(large), small], 1m, 1000) == :advance(1, :full)
  expect choose([upgrade(large), small], 1m, 5) == :advance(0, :full)
}

test "a full version that's nearly done is finished, if the reduced one is no smaller" {
  expect choose([essential(4s, 5s), essential(90s, 10s)], 6s) == :advance(0, :full)
}

test "an essential bundle that fits goes before one that only might" {
  expect choose([essential(30s), essential(9s, 5s)], 20s) == :advance(1, :reduced)
}

test "optional material waits until an essential bundle is hopeless" {
  candidates = [essential(100s), optional(1s)]
  expect choose(candidates, 50s) == :advance(0, :full)
  expect choose(candidates, 49s) == :advance(1, :full)
}

test "an optional full version leaves time for the other optional bundles that fit" {
  candidates = [optional(50s, 5s), optional(90s, 10s), optional(1h)]
  expect choose(candidates, 60s) == :advance(0, :full)
  expect choose(candidates, 59s) == :advance(0, :reduced)
}

test "essential upgrades go before optional bundles, and optional upgrades after them" {
  candidates = [upgrade(essential(30s)), upgrade(optional(5s)), optional(10s)]
  expect choose(candidates, 30s) == :advance(0, :full)
  expect choose(candidates, 29s) == :advance(2, :full)
  expect choose(candidates, 9s) == :advance(1, :full)
}

test "if nothing fits, the closest is tried" {
  expect choose([essential(1h), optional(2h, 10m), optional(forever)], 5s) == :advance(1, :reduced)
  expect choose([optional(forever)], 5s) == :advance(0, :full)
}

test "it stops when nothing is on offer" {
  expect choose([], 1m) == :stop
  expect choose([Candidate { ..essential(1s), full: none }], 1m) == :stop
}

test "a resting essential bundle lets other essential ones past, but nothing else" {
  resting = Candidate { ..essential(1s), full: Offer { ..offer(:full, 1s), is_resting: true } }
  expect choose([resting, essential(1s)], 1m) == :advance(1, :full)
  expect choose([resting, upgrade(essential(1s)), optional(1s)], 1m) == :pause
  expect choose([Candidate { ..resting, reduced: offer(:reduced, 5s) }], 1m)
    == :advance(0, :reduced)
  expect choose([upgrade(resting), optional(1s)], 1m) == :advance(1, :full)
  expect choose([upgrade(resting)], 1m) == :pause
}

test "a bundle that's waiting only on its slower version's best case is still worked on" {
  full = Offer { version: :full, time: 200s, best_case: 10s }
  expect choose([Candidate { ..essential(1s, 100s), full }], 20s) == :advance(0, :reduced)
}
