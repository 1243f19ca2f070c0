// The order of work during the copying. It's worked out afresh before every step.
part of courier

type Step =
  | read(Edition)  // a piece of a delivered folder, to compare with its checksums
  | clear_leftovers
  | remove_folder
  | prepare(index: Size)
  | advance(index: Size, version: Version, Piece?)  // With no piece left, the draft is published.
  | pause
  | stop

// The first of these that applies goes next. Calling this counts as a step of the two trials.
fn Courier.decide_step(edit self, has_leftovers: Bool, now: MonotonicTime) -> Step {
  claim if result is :read(_) { may_read(self) }
  claim if result is :prepare(_) { may_prepare(self) }

  if now >= @reserve.safe_cutoff() { return :stop }
  (candidates, time_left) = (@candidates(now), @reserve.cutoff() - now)

  // 1. Read the essential bundles' folders, once no essential bundle is waiting.
  if @first_unchecked(essential: true) is some(edition)
      and plan.reading_turn(candidates, time_left) is not :nothing {
    return :read(edition)
  }

  // 2. Clear leftovers, if what would be copied next lacks room.
  if has_leftovers and plan.is_short_of_room(candidates, time_left, @room) {
    return :clear_leftovers
  }

  // 3. Remove an outdated folder, once no essential bundle is waiting, or for its room.
  is_removal_due =
    @inventory.has_removal() and plan.puts_removal_first(candidates, time_left, @room)
  if is_removal_due and @reserve.can_remove_by_cutoff(now) { return :remove_folder }

  // 4. Prepare an optional bundle, once no essential version fits.
  if @jobs.find_where(job => job.preparation is :due) is some(index)
      and @trial_before_preparing.count_down(@turn_to_prepare(candidates, time_left)) is :over {
    return :prepare(index)
  }

  // 5. Read the optional bundles' folders, and then those that removals wait for, once nothing
  // fits. The latter come at once if their room is wanted.
  awaited = @inventory.awaited_reading()
  if (@first_unchecked(essential: false) else awaited) is some(edition) {
    turn = @turn_to_read(candidates, time_left)
    if @trial_before_reading.count_down(turn) is :over {
      @trial_before_reading.end()
      return :read(edition)
    }

    if turn is :not_yet and awaited is some(kept) and @wants_room(candidates, time_left) {
      return :read(kept)
    }
  }

  // 6. Clear leftovers, if nothing could be finished. With no other work, the note is saved first.
  if has_leftovers and @has_work() and plan.is_hopeless(candidates, time_left) {
    return :clear_leftovers
  }

  // 7. Copy what the plan chooses. If it's too late for a removal that's due, only a missing
  // essential bundle may go ahead of it.
  match plan.choose(candidates, time_left, @room) {
    :advance(index, _) if is_removal_due and not @jobs[index].is_missing_essential() => :stop
    :advance(index, version) => @copying_step(index, version, now)
    :pause => :pause

    // 8. With nothing to copy, go on with what has given way, in case the speed rises.
    :stop => @resuming_step()
  }
}

fn Courier.turn_to_prepare(self, candidates: [Candidate], time_left: Duration) -> Turn {
  if not plan.is_optional_turn(candidates, time_left, @room) { return :not_yet }
  may_fit = @meter.is_in_doubt and @jobs.any(job => job.bundle.essential and job.has_copying())
  if may_fit { :in_doubt } else { :come }
}

fn Courier.turn_to_read(self, candidates: [Candidate], time_left: Duration) -> Turn {
  if plan.reading_turn(candidates, time_left) is not :anything { return :not_yet }
  if @meter.is_in_doubt and @has_copying() { :in_doubt } else { :come }
}

// No piece is begun that would hold up the note.
fn Courier.copying_step(self, index: Size, version: Version, now: MonotonicTime) -> Step {
  piece = @jobs[index].draft(version).next_piece(@next_piece_size(now))
  if piece is some(next) and next.size > @reserve.largest_piece(now) { return :stop }
  :advance(index, version, piece)
}

fn Courier.resuming_step(self) -> Step {
  if @closest_reading() is some(edition) { return :read(edition) }
  :prepare(@jobs.find_where(job => job.awaits_preparation()) else return :stop)
}

fn Courier.wants_room(self, candidates: [Candidate], time_left: Duration) -> Bool {
  plan.is_short_of_room(candidates, time_left, @room)
    or (plan.choose(candidates, time_left, @room) is :advance(index, version)
      and @found_full == @jobs[index].bundle.edition(version))
}

fn Courier.first_unchecked(self, essential: Bool) -> Edition? {
  for job in @jobs {
    if job.bundle.essential == essential
        and job.unchecked() is some(edition)
        and not @inventory.gives_way(edition) {
      return edition
    }
  }

  none
}

fn Courier.closest_reading(self) -> Edition? {
  @inventory.closest_reading(@jobs.filter_map(job => job.unchecked()))
}

fn Courier.next_piece_size(self, now: MonotonicTime) -> Int {
  if @reserve.needs_probe(now) { return block_size }

  // Only a piece that's larger than a probe can show that the last one's speed no longer holds.
  limit = min(@reserve.largest_piece(now), max(@reserve.surest_piece(now), 2 * block_size))
  min(@meter.next_piece_size(), max(limit / block_size, 1) * block_size)
}

fn Courier.candidates(self, now: MonotonicTime) -> List<Candidate> {
  claim describes_all(result, @jobs)

  @jobs.map(job => job.candidate(@meter, now, @last_success))
}

spec fn describes_all(candidates: [Candidate], jobs: [Job]) -> Bool {
  candidates.size == jobs.size and every at, job in jobs { describes(candidates[at], job) }
}
