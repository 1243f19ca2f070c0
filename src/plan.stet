// Decides what to copy next. It's asked again after every piece, so finishing, downgrading and
// abandoning a bundle are all just a matter of whether it gives the same answer.
import ./forecast { Version }

// A full version that goes first has to leave time for the essential bundles to be this many times
// slower.
const essential_margin = 2

type Span = Duration where it >= 0s

// A version that's still possible, and that's better than what the folder has. The times are for
// the part that hasn't been copied yet.
pub data Offer {
  version: Version,
  time: Span,
  best_case: Duration,
  size: Size = 0,             // of the whole version
  is_resting: Bool = false,   // It has been failing, and isn't to be tried just now.
  is_at_fault: Bool = false,  // It has gone on failing while other copies worked.
}

pub data Candidate {
  is_essential: Bool,
  is_there: Bool,  // The folder has a version of this forecast, or of a newer one.
  full: Offer?,
  reduced: Offer?,
} where full?.version != :reduced and reduced?.version != :full

pub type Choice = advance(index: Size, version: Version) | pause | stop

// The order in which time is spent.
type Stage = essential | essential_upgrade | optional | optional_upgrade

table stage_of(is_essential: Bool, is_there: Bool) -> Stage {
  true  | false => :essential
  true  | true  => :essential_upgrade
  false | false => :optional
  false | true  => :optional_upgrade
}

fn Candidate.stage(self) -> Stage { stage_of(@is_essential, @is_there) }

fn Candidate.quickest(self) -> Offer? {
  full = if_ready(@full) else return if_ready(@reduced)
  reduced = if_ready(@reduced) else return full
  if full.time <= reduced.time { full } else { reduced }
}

fn if_ready(offer: Offer?) -> Offer? {
  if (try offer).is_resting { none } else { offer }
}

fn Candidate.has_offer(self) -> Bool { @full is not none or @reduced is not none }

fn Candidate.fits(self, time_left: Duration, room: Int?) -> Bool {
  fits(@full, time_left, room) or fits(@reduced, time_left, room)
}

fn fits(offer: Offer?, time_left: Duration, room: Int?) -> Bool {
  if_ready(offer) is some(it) and it.time <= time_left and it.size <= (room else it.size)
}

// A dip in speed doesn't end an essential bundle's wait. Only a hopeless best case does.
fn Candidate.is_waiting(self, time_left: Duration) -> Bool {
  @stage() is :essential and (is_in_reach(@full, time_left) or is_in_reach(@reduced, time_left))
}

fn is_in_reach(offer: Offer?, time_left: Duration) -> Bool {
  offer is some(it) and min(it.time, it.best_case) <= time_left
}

// `candidates` are in order of importance. `room` is the storage's free space with no drafts on it,
// if that's known. What it's too small for is still tried, last, since storage may misreport it.
pub fn choose(candidates: [Candidate], time_left: Duration, room: Int? = none) -> Choice {
  // Optional material is never worked on while an essential bundle is waiting, and nor is the full
  // version of a bundle that's already there.
  claim if result is :advance(chosen, _)
      and any other in candidates { could_be_saved(other, time_left) } {
    is_owed(candidates[chosen])
  }

  // If an essential bundle could be finished in time, the work goes to it or to a more important
  // one, and to a version that can be finished. It's only passed over for one that has room, if it
  // has none itself.
  claim every index, other in candidates {
    if is_owed(other)
        and (can_finish(other.full, time_left) or can_finish(other.reduced, time_left)) {
      result is :advance(chosen, version)
        and (chosen <= index or has_better_room(candidates[chosen], other, time_left, room))
        and can_finish(offer_of(candidates[chosen], version), time_left)
    }
  }

  // With no essential bundle waiting, work that can be finished goes first to the essential
  // bundles' full versions, then to missing optional bundles, and then to theirs, each in order of
  // importance, with the same exception for room.
  claim every index, other in candidates {
    if (can_finish(other.full, time_left) or can_finish(other.reduced, time_left))
        and not (any waiting in candidates { could_be_saved(waiting, time_left) }) {
      result is :advance(chosen, version)
        and ((turn_of(candidates[chosen]), Int(chosen)) <= (turn_of(other), Int(index))
          or has_better_room(candidates[chosen], other, time_left, room))
        and can_finish(offer_of(candidates[chosen], version), time_left)
    }
  }

  // No time goes on a version that the storage reports no room for, while one whose turn it could
  // be has both the time and the room.
  claim every other in candidates {
    if is_deliverable(other, time_left, room)
        and (is_owed(other)
          or not (any waiting in candidates { could_be_saved(waiting, time_left) })) {
      result is :advance(chosen, version)
        and can_deliver(offer_of(candidates[chosen], version), time_left, room)
    }
  }

  // No time goes on an essential bundle's full version while a smaller one could be finished and
  // neither is there, unless the storage has room for the full version but not for both.
  claim if result is :advance(chosen, :full)
      and is_owed(candidates[chosen])
      and candidates[chosen].full is some(full)
      and candidates[chosen].reduced is some(reduced)
      and reduced.size < full.size
      and can_finish(reduced, time_left)
      and not reduced.is_at_fault {
    room is some(bytes) and full.size <= bytes < full.size + reduced.size
  }

  claim if result is :advance(chosen, version) {
    chosen < candidates.size and offer_of(candidates[chosen], version) is not none
  }

  // It's never idle unless something is resting.
  claim if result is :pause {
    any other in candidates {
      other.full?.is_resting == true or other.reduced?.is_resting == true
    }
  }

  // It doesn't give up while anything could still be copied.
  claim (result is :stop)
    == every other in candidates { other.full is none and other.reduced is none }

  if candidates.any(candidate => candidate.is_waiting(time_left)) {
    index = find_fitting(candidates, :essential, time_left, room)
      else find_fitting(candidates, :essential, time_left, none)
      else find_long_shot(candidates, time_left)
      else return :pause
    return :advance(index, choose_version(candidates, index, time_left, room))
  }

  // If nothing fits, the closest is copied anyway, since only copying can show a rise in speed.
  index = find_fitting_extra(candidates, time_left, room)
    else find_fitting_extra(candidates, time_left, none)
    else find_closest(candidates)
    else return if candidates.any(candidate => candidate.has_offer()) { :pause } else { :stop }
  :advance(index, choose_version(candidates, index, time_left, room))
}

// Whether any outdated folders should be removed before the next piece is copied.
pub fn puts_removal_first(candidates: [Candidate], time_left: Duration, room: Int?) -> Bool {
  // While an essential bundle is waiting, it's only for room that a missing one is short of.
  claim if result and any other in candidates { could_be_saved(other, time_left) } {
    any short in candidates {
      is_owed(short) and (lacks_room(short.full, room) or lacks_room(short.reduced, room))
    }
  }

  // With none waiting, it comes before everything else.
  claim result or any other in candidates { could_be_saved(other, time_left) }

  not candidates.any(candidate => candidate.is_waiting(time_left))
    or is_short_of_room(candidates, time_left, room)
}

// Whether the storage reports too little room for what would go next if there were room for
// anything.
pub fn is_short_of_room(candidates: [Candidate], time_left: Duration, room: Int?) -> Bool {
  // While an essential bundle is waiting, only a missing one can be.
  claim if result and any other in candidates { could_be_saved(other, time_left) } {
    any short in candidates {
      is_owed(short) and (lacks_room(short.full, room) or lacks_room(short.reduced, room))
    }
  }

  :advance(index, version) = choose(candidates, time_left) else return false
  offer = if version is :full { candidates[index].full } else { candidates[index].reduced }
  offer is some(it) and it.size > (room else it.size)
}

// Whether optional bundles may be prepared before the next piece is copied.
pub fn is_optional_turn(candidates: [Candidate], time_left: Duration, room: Int?) -> Bool {
  claim result == every other in candidates {
    not could_be_saved(other, time_left)
      and not (other.is_essential and is_deliverable(other, time_left, room))
  }

  not candidates.any(candidate => {
    candidate.is_waiting(time_left) or (candidate.is_essential and candidate.fits(time_left, room))
  })
}

// Whether nothing that's left to copy could be finished, even in the best case.
pub fn is_hopeless(candidates: [Candidate], time_left: Duration) -> Bool {
  claim result == every other in candidates {
    not might_finish(other.full, time_left) and not might_finish(other.reduced, time_left)
  }

  not candidates.any(it => is_in_reach(it.full, time_left) or is_in_reach(it.reduced, time_left))
}

// Which folders may be read before the next piece is copied, when no room is wanted.
pub type ReadingTurn = nothing | essential | anything

pub fn reading_turn(candidates: [Candidate], time_left: Duration) -> ReadingTurn {
  // None are while an essential bundle is waiting. Otherwise the essential bundles' always are.
  claim (result is :nothing) == any other in candidates { could_be_saved(other, time_left) }

  // The rest are just when nothing that's predicted to fit is left to copy.
  claim if result is not :nothing {
    (result is :anything) == every other in candidates {
      not can_finish(other.full, time_left) and not can_finish(other.reduced, time_left)
    }
  }

  if candidates.any(candidate => candidate.is_waiting(time_left)) { return :nothing }
  if candidates.any(candidate => candidate.fits(time_left, none)) { :essential } else { :anything }
}

spec fn lacks_room(offer: Offer?, room: Int?) -> Bool {
  offer is some(it) and room is some(bytes) and it.size > bytes
}

spec fn is_owed(candidate: Candidate) -> Bool { candidate.is_essential and not candidate.is_there }

spec fn turn_of(candidate: Candidate) -> Int {
  if candidate.is_essential { 0 } else if candidate.is_there { 2 } else { 1 }
}

spec fn could_be_saved(candidate: Candidate, time_left: Duration) -> Bool {
  is_owed(candidate)
    and (might_finish(candidate.full, time_left) or might_finish(candidate.reduced, time_left))
}

spec fn might_finish(offer: Offer?, time_left: Duration) -> Bool {
  offer is some(it) and (it.time <= time_left or it.best_case <= time_left)
}

spec fn can_finish(offer: Offer?, time_left: Duration) -> Bool {
  offer is some(it) and not it.is_resting and it.time <= time_left
}

spec fn can_deliver(offer: Offer?, time_left: Duration, room: Int?) -> Bool {
  can_finish(offer, time_left) and if offer is some(it) and room is some(bytes) { it.size <= bytes }
}

spec fn is_deliverable(candidate: Candidate, time_left: Duration, room: Int?) -> Bool {
  can_deliver(candidate.full, time_left, room) or can_deliver(candidate.reduced, time_left, room)
}

spec fn has_better_room(a: Candidate, b: Candidate, time_left: Duration, room: Int?) -> Bool {
  is_deliverable(a, time_left, room) and not is_deliverable(b, time_left, room)
}

spec fn offer_of(candidate: Candidate, version: Version) -> Offer? {
  if version is :full { candidate.full } else { candidate.reduced }
}

fn find_fitting(candidates: [Candidate], stage: Stage, time_left: Duration, room: Int?) -> Size? {
  candidates.find_where(candidate => candidate.stage() == stage and candidate.fits(time_left, room))
}

fn find_fitting_extra(candidates: [Candidate], time_left: Duration, room: Int?) -> Size? {
  find_fitting(candidates, :essential_upgrade, time_left, room)
    else find_fitting(candidates, :optional, time_left, room)
    else find_fitting(candidates, :optional_upgrade, time_left, room)
}

fn find_long_shot(candidates: [Candidate], time_left: Duration) -> Size? {
  candidates.find_where(candidate => {
    candidate.stage() is :essential
      and (is_in_reach(if_ready(candidate.full), time_left)
        or is_in_reach(if_ready(candidate.reduced), time_left))
  })
}

fn find_closest(candidates: [Candidate]) -> Size? {
  claim (result is none) == every candidate in candidates { candidate.quickest() is none }

  var closest: Size? = none, least = forever
  for index, candidate in candidates {
    if candidate.quickest() is some(offer) and (closest is none or offer.time < least) {
      (closest, least) = (index, offer.time)
    }
  }

  closest
}

fn choose_version(
  candidates: [Candidate],
  index: Size,
  time_left: Duration,
  room: Int?,
) -> Version {
  claim if candidates[index].fits(time_left, none) {
    can_finish(offer_of(candidates[index], result), time_left)
  }

  claim if candidates[index].fits(time_left, room) {
    can_deliver(offer_of(candidates[index], result), time_left, room)
  }

  full_fits = fits(candidates[index].full, time_left, room)
  if full_fits != fits(candidates[index].reduced, time_left, room) {
    return if full_fits { :full } else { :reduced }
  }

  quickest = candidates[index].quickest() else panic("a chosen bundle has an offer")
  full = if_ready(candidates[index].full) else return quickest.version
  if if_ready(candidates[index].reduced) is some(reduced)
      and reduced.size < full.size
      and reduced.time <= time_left {
    // No speed so far is a promise, so the climbers get something before they get everything.
    if candidates[index].stage() is :essential {
      if reduced.is_at_fault and full.time <= time_left { return :full }
      if not blocks_upgrade(reduced, full, room) { return :reduced }
    }

    if room is some(bytes)
        and full.size + room_to_keep(candidates, index, time_left, bytes) > bytes {
      return :reduced
    }
  }

  spare_time = time_left - time_to_keep(candidates, index, time_left)
  if full.time <= spare_time { :full } else { quickest.version }
}

// An upgrade needs room for both versions, since the reduced one is only removed afterward.
fn blocks_upgrade(reduced: Offer, full: Offer, room: Int?) -> Bool {
  room is some(bytes) and full.size <= bytes < full.size + reduced.size
}

// Returns the time that the chosen bundle's full version has to leave for the rest of its stage.
// An essential bundle also keeps time for its own reduced version, to fall back on.
fn time_to_keep(candidates: [Candidate], chosen: Size, time_left: Duration) -> Duration {
  claim result >= 0s

  stage = candidates[chosen].stage()
  var total = 0s
  for index, other in candidates {
    offer = other.quickest() else continue
    if other.is_waiting(time_left) {
      total += offer.time * essential_margin
    } else if index != chosen and other.stage() == stage and other.fits(time_left, none) {
      total += offer.time
    }
  }

  total
}

// Returns the room that the rest of the chosen bundle's stage needs at the least.
fn room_to_keep(candidates: [Candidate], chosen: Size, time_left: Duration, room: Int) -> i128 {
  stage = candidates[chosen].stage()
  var total: i128 = 0
  for index, other in candidates {
    is_due = other.is_waiting(time_left) or (other.stage() == stage and other.fits(time_left, room))
    if index == chosen or not is_due { continue }
    total += [other.full, other.reduced].filter_map(offer => offer?.size).min()
      else panic("a bundle that's due has an offer")
  }

  total
}
