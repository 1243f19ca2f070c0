// Does the run's work a step at a time: copying, reading, removing and preparing. Which step comes
// next is decided in work_order.stet.
part work_order

import io
import printf
import tasks
import ./draft { Draft, Piece }
import ./forecast { Edition, Version }
import ./inventory { Inventory }
import ./job { Attempt, Job, Reason, describes, shows }
import ./manifest { Bundle }
import ./meter { Meter }
import ./pace { block_size }
import ./plan { Candidate }
import ./progress { say }
import ./reserve { Reserve, syncs_to_retire }
import ./storage { Storage, Trouble, clearing_time, pause }
import ./timed_reading { Allowance }
import ./trial { Trial, Turn }

// With the first stats of their files, optional bundles get under a second before the essential
// ones are copied. Those that miss it wait for their turn.
pub const time_for_optional_files = 650ms
const time_to_prepare_optional = 150ms

const least_time_to_prepare = 1s

// A call that makes several syncs, and is given up on if it's late.
type LongCall = publish(Edition) | removal

pub type Courier {
  pub readonly jobs: List<Job>,
  pub reserve: Reserve,
  pub inventory: Inventory,
  meter: Meter,
  room: Int?,  // the storage's free space, counting what the drafts take up as free
  in_hand: Edition? = none,
  cut_short: Set<LongCall> = Set(),  // They've been given up on once.
  found_full: Edition? = none,       // Its last step found no room, which a reading may make.
  trial_before_preparing: Trial = Trial.new(),
  trial_before_reading: Trial = Trial.new(),
  last_success: MonotonicTime = MonotonicTime.distant_past(),
  last_probe: MonotonicTime,  // or else when the first note was saved
}

// `bundles` are in order of importance, and `found` is a listing of the outgoing folder.
pub fn Courier.new(
  edit storage: any Storage,
  edit inventory: Inventory,
  bundles: [Bundle],
  found: [Edition],
  reserve: Reserve,
  meter: Meter,
) -> Courier {
  started = Clock.monotonic()
  inventory.update(storage, found)
  var jobs = bundles.map(bundle => Job.new(bundle, inventory))
  for edit job in jobs {
    if job.bundle.essential { prepare(edit storage, edit inventory, edit job) }
  }

  end = Clock.monotonic() + time_to_prepare_optional
  for edit job in jobs {
    time_left = end - Clock.monotonic()
    if job.bundle.essential or time_left <= 0s { continue }
    tasks.limit_waits(time_left, () => prepare(edit storage, edit inventory, edit job)) catch _ {}
  }

  Courier { jobs, reserve, inventory, meter, room: storage.free_space(), last_probe: started }
}

// Brings the jobs up to date after a listing.
pub fn Courier.take_stock(edit self) {
  claim every job in @jobs { job.is_there() == shows(@inventory, job.bundle) }

  for edit job in @jobs { job.take_stock(@inventory) }
}

// Finds a bundle's source files, and opens an attempt for each version that's needed.
fn prepare(edit storage: any Storage, edit inventory: Inventory, edit job: Job) {
  if inventory.compare(edit storage, job.bundle.subject()) { job.take_stock(inventory) }

  job.open_attempts((bundle, version) => attempt_at(edit storage, bundle, version))
  mention_new_files(edit storage, job)
  job.preparation = :done
}

// The optional bundles that are due share a third of the time, so that one whose source hangs
// doesn't cost the others. One that has given way gets all the time that there is.
fn Courier.prepare_optional(edit self, edit storage: any Storage, index: Size) {
  time_left = @reserve.safe_time_left(Clock.monotonic())
  share = if @jobs[index].preparation is :gave_way {
    time_left
  } else if @jobs[index].awaits_preparation() {
    time_left / 3 / @jobs.count(job => job.preparation is :due)
  } else {
    0s
  }

  limit = min(max(share, least_time_to_prepare), time_left)
  tasks.limit_waits(
    limit,
    () => prepare(edit storage, edit @inventory, edit @jobs[index]),
  ) catch trouble {
    @jobs[index].preparation = :gave_way
    if trouble is not :interrupted or tasks.is_canceled() { pause() }
  }
}

fn mention_new_files(edit storage: any Storage, job: Job) {
  edition = job.best else return
  if edition.issued != job.bundle.issued { return }
  storage.list_sources(edition)
  name = storage.first_new_file(edition) catch trouble {
    if trouble is :interrupted { fail trouble }
    none
  }

  if name is some(new) {
    say("{edition} was delivered without {new}: new files need a later issue time")
  }
}

fn attempt_at(edit storage: any Storage, bundle: Bundle, version: Version) -> Attempt {
  edition = bundle.edition(version)
  entries = bundle.files(version) else return :absent
  files = {
    storage.stat_sources(edition)
    storage.source_files(entries)
  } catch trouble {
    reason: Reason = match trouble {
      :source(e) => reason_in_source(e)
      :destination(e) if e.reason is :exists => :refused
      else => fail trouble
    }

    say("abandoning {edition}: {trouble}")
    return :ruled_out(reason)
  }

  :open(Draft.of(edition, files) else return :ruled_out(:too_large))
}

pub fn Courier.has_work(self) -> Bool {
  @has_copying() or @closest_reading() is not none or @jobs.any(job => job.awaits_preparation())
}

pub fn Courier.has_copying(self) -> Bool { @jobs.any(job => job.has_copying()) }

// Returns when there's nothing left to copy, or no time. A bundle that drops out of the plan keeps
// its draft, and goes on from there if the speed brings it back.
pub fn Courier.copy_bundles(edit self, edit storage: any Storage) {
  // Each step is the one that the plan has just chosen, from how the jobs stand at that moment.
  claim before Courier.advance(courier, _, index, version, _) {
    last plan.choose(candidates, _, _) returned choice
      and choice == :advance(index, version)
      and describes_all(candidates, courier.jobs)
  }

  // A folder is only removed if the plan has just put that first, or a step has found no room.
  claim never uses Inventory.remove_next except [Courier.remove_one]

  claim before Courier.remove_one(courier, _) {
    (last plan.puts_removal_first(candidates, _, _) returned true
        and describes_all(candidates, courier.jobs))
      or last Trouble.is_full(_) returned true
  }

  // Nothing is copied while there's a removal that the plan puts first, except a missing essential
  // bundle once it's too late for that removal.
  claim before Courier.advance(courier, _, index, _, _) {
    last Inventory.has_removal(_) returned false
      or (last plan.puts_removal_first(candidates, _, _) returned false
        and describes_all(candidates, courier.jobs))
      or (last Reserve.can_remove_by_cutoff(_, _) returned false
        and courier.jobs[index].bundle.essential
        and not courier.jobs[index].is_there())
  }

  // While an essential bundle is waiting, a folder is only read for room that's wanted.
  claim never uses Inventory.read except [Courier.read]
  claim before Courier.read(courier, _, _) { may_read(courier) }

  // Optional bundles' source files wait for every essential version that fits.
  claim before Courier.prepare_optional(courier, _, _) { may_prepare(courier) }

  // Leftovers stay while any version might still be finished, unless their room is wanted.
  claim before Courier.clear_leftovers(courier, _) {
    (last plan.is_hopeless(candidates, _) returned true and describes_all(candidates, courier.jobs))
      or (last plan.is_short_of_room(candidates, _, _) returned true
        and describes_all(candidates, courier.jobs))
      or last Trouble.is_full(_) returned true
  }

  loop {
    now = Clock.monotonic()
    time_left = @reserve.cutoff() - now
    match @decide_step(storage.has_leftovers(), now) {
      :read(edition) => @read(edit storage, edition)
      :clear_leftovers => @clear_leftovers(edit storage)
      :remove_folder => _ = @remove_one(edit storage)
      :prepare(index) => @prepare_optional(edit storage, index)
      :advance(index, version, piece) => {
        @announce(@jobs[index].bundle.edition(version), time_left)
        tasks.limit_waits(time_left, () => {
          @advance(edit storage, index, version, piece) catch trouble {
            @reserve.record_other(1, Clock.monotonic() - now)
            @recover(edit storage, index, version, trouble)
          }
        })
      }
      :pause => tasks.limit_waits(time_left, () => pause())
      :stop => return
    }
  }
}

spec fn may_read(courier: Courier) -> Bool {
  (last plan.reading_turn(candidates, _) returned turn
      and turn is not :nothing
      and describes_all(candidates, courier.jobs))
    or (last plan.choose(candidates, _, _) returned :stop
      and describes_all(candidates, courier.jobs))
    or (last plan.is_short_of_room(candidates, _, _) returned true
      and describes_all(candidates, courier.jobs))
    or (last plan.choose(_, _, _) returned choice
      and choice is :advance(index, version)
      and courier.found_full == courier.jobs[index].bundle.edition(version))
}

spec fn may_prepare(courier: Courier) -> Bool {
  (last plan.is_optional_turn(candidates, _, _) returned true
      and describes_all(candidates, courier.jobs))
    or (last plan.choose(candidates, _, _) returned :stop
      and describes_all(candidates, courier.jobs))
}

// Other work than copying shows nothing of what the note would take. Returns whether it was time to
// measure that again.
fn Courier.probe_if_due(edit self, edit storage: any Storage) -> Bool {
  now = Clock.monotonic()
  if not @reserve.is_out_of_date(now, max(@last_probe, @last_success)) { return false }

  time_left = @reserve.safe_time_left(now)
  _ = tasks.limit_waits(time_left, () => @probe(edit storage)) catch trouble {
    if trouble is :interrupted { fail trouble }
    @reserve.record_other(1, Clock.monotonic() - now)
  }

  @last_probe = Clock.monotonic()
  true
}

// They go a few at a time, since those may make the room that was wanted.
fn Courier.clear_leftovers(edit self, edit storage: any Storage) {
  if @probe_if_due(edit storage) { return }

  started = Clock.monotonic()
  tasks.limit_waits(@reserve.safe_time_left(started), () => {
    storage.clear_leftovers() catch trouble {
      if trouble is :interrupted { fail trouble }
      return pause()
    }

    // A removal that's cut off would hold up the note by about as much as the last one ran over.
    @reserve.record_other(1, Clock.monotonic() - started - clearing_time)
    @measure_room(storage)
  })
}

// Takes one step of a reading.
fn Courier.read(edit self, edit storage: any Storage, edition: Edition) {
  if @probe_if_due(edit storage) { return }

  now = Clock.monotonic()
  time_left = @reserve.safe_time_left(now)
  allowance = Allowance {
    time_left: @reserve.cutoff() - now,
    patience: @reserve.patience(0, now),
    max_size: @reserve.largest_piece(now),
  }

  outcome = tasks.limit_waits(time_left, () => {
    @inventory.read(edit storage, edition, allowance) catch trouble {
      if trouble is :interrupted { fail trouble }
      pause()
      none
    }
  })

  if outcome is some(is_right) { @record_reading(edit storage, edition, is_right) }
}

// If the folder is damaged, its bundle may have to be sent again.
fn Courier.record_reading(edit self, edit storage: any Storage, edition: Edition, is_right: Bool) {
  @found_full = none
  edit job = @jobs.first_where(job => job.bundle.subject() == edition.subject) else return
  job.record_reading(edition, @inventory)
  if is_right { return }
  if not job.bundle.essential {
    job.preparation = :due
    return
  }

  cutoff = @reserve.cutoff()
  job.open_attempts((bundle, version) => {
    time_left = max(cutoff - Clock.monotonic(), 0s)
    tasks.limit_waits(time_left, () => attempt_at(edit storage, bundle, version)) catch _ {
      :ruled_out(cut_off())
    }
  })
}

// Says why work that was still possible has ended.
pub fn cut_off() -> Reason {
  if tasks.is_canceled() { :stopped } else { :no_time }
}

// Removals that failed, and the room, may have been affected by the trouble that has just passed.
pub fn Courier.catch_up(edit self, storage: any Storage) {
  @inventory.retry_failed_removals()
  tasks.limit_waits(@reserve.patience(0, Clock.monotonic()), () => @measure_room(storage))
}

// Measures the storage without changing anything that the note tells of, and returns how long that
// took.
pub fn Courier.probe(edit self, edit storage: any Storage) -> Duration {
  started = Clock.monotonic()
  storage.probe(block_size)
  elapsed = Clock.monotonic() - started
  @record_piece(block_size, elapsed)
  @meter.doubt_speed()  // The copying only goes on if the pace has changed.
  elapsed
}

fn Courier.record_piece(edit self, size: Size, elapsed: Duration) {
  @meter.record(size, elapsed)
  @reserve.record_piece(size, elapsed, @meter.raw_speed)
}

fn Courier.announce(edit self, edition: Edition, time_left: Duration) {
  if @in_hand == edition { return }
  action = match @in_hand {
    none => "copying"
    some(last) if last.subject != edition.subject => "setting {last} aside for"
    some(_) => if edition.version is :reduced { "downgrading to" } else { "going back to" }
  }

  var line = "{action} {edition}: {time_left.seconds()}s left"
  if @meter.pace.throughput() is some(speed) {
    line += " at {printf.format_size(speed, :decimal)}/s"
  }

  say(line)
  @in_hand = edition
}

// With no piece left to copy, it publishes the draft.
fn Courier.advance(
  edit self,
  edit storage: any Storage,
  index: Size,
  version: Version,
  next: Piece?,
) {
  proved require if next is some(it) { it.size <= 1 << 20 }

  @found_full = none
  piece = next else {
    @publish(edit storage, index, version)
    @record_delivery(edit storage, index, version)
    @last_success = Clock.monotonic()
    return
  }

  edit draft = @jobs[index].draft(version)
  started = Clock.monotonic()
  match piece.file {
    some(file) => storage.copy_piece(draft.edition, file, piece.at, piece.size)
    none => storage.add_checksums(draft.edition, draft.files, piece.at, piece.size)
  }

  draft.add(piece)
  @last_success = Clock.monotonic()
  @record_piece(piece.size, @last_success - started)
}

// A second try gets all the time that there is, in case it wasn't the syncs that were slow.
fn Courier.patience_for(self, call: LongCall, syncs: Int, now: MonotonicTime) -> Duration {
  if @cut_short.has(call) { @reserve.safe_time_left(now) } else { @reserve.patience(syncs, now) }
}

// Only the latest publish is remembered.
fn Courier.record_cut_short(edit self, call: LongCall) {
  if call is :publish(_) { @cut_short.retain(other => other is :removal) }
  @cut_short.add(call)
}

fn Courier.publish(edit self, edit storage: any Storage, index: Size, version: Version) {
  draft = @jobs[index].draft(version)
  (syncs, started) = (draft.work_left().syncs, Clock.monotonic())
  limit = @patience_for(:publish(draft.edition), syncs, started)
  is_damaged = @inventory.facts_of(draft.edition).is_damaged()
  @inventory.forget(draft.edition)  // A call that fails may still replace the folder that's there.
  tasks.limit_waits(
    limit,
    () => storage.publish(draft.edition, draft.files, is_damaged),
  ) catch :interrupted {
    @record_cut_short(:publish(draft.edition))
    fail Trouble.interrupted
  }

  @reserve.record_other(syncs, Clock.monotonic() - started)
}

fn Courier.recover(
  edit self,
  edit storage: any Storage,
  index: Size,
  version: Version,
  trouble: Trouble,
) {
  if trouble is :interrupted { fail trouble }

  if trouble.is_full() {
    if storage.has_leftovers() { return @clear_leftovers(edit storage) }

    @inventory.retry_failed_removals()
    if @remove_one(edit storage) { return }

    edition = @jobs[index].bundle.edition(version)
    if @inventory.awaited_reading() is not none {
      @found_full = edition
      return
    }

    if @discard_other_drafts(edit storage, edition) { return }
  }

  edit draft = @jobs[index].draft(version)
  if reason_to_abandon(trouble) is some(reason) {
    say("abandoning {draft.edition}: {trouble}")
    needed = @room.map(room => room_needed(draft, room))
    draft.start_over()
    ending: Attempt = if reason is :no_room and needed is some(bytes) {
      :out_of_room(draft, bytes)
    } else {
      :ruled_out(reason)
    }

    return @end_attempt(edit storage, index, version, ending)
  }

  if not draft.is_failing() { say("will try {draft.edition} again: {trouble}") }
  if trouble is :draft_lost { draft.record_loss() }
  draft.record_failure(Clock.monotonic(), @last_success)
  pause()
}

// If the storage said that there was room, it has to report more, by what was still to be copied.
fn room_needed(draft: Draft, room: Int) -> i128 {
  if room < draft.size { draft.size } else { i128(room) + max(draft.work_left().bytes, 1) }
}

// Makes room for one draft, and returns whether there was any to make.
fn Courier.discard_other_drafts(edit self, edit storage: any Storage, kept: Edition) -> Bool {
  var made_room = false
  for edit job in @jobs {
    for version in Version.all {
      if edit job.attempt(version) is :open(draft) and draft.edition != kept and draft.is_begun() {
        draft.start_over()
        storage.discard(draft.edition) catch _ { continue }
        made_room = true
      }
    }
  }

  made_room
}

fn reason_in_source(e: io.Error) -> Reason {
  if e.reason is :changed { :changed } else { :unreadable }
}

// Any other trouble may pass, as when the storage is unplugged and put back.
fn reason_to_abandon(trouble: Trouble) -> Reason? {
  match trouble {
    :source(e) => reason_in_source(e)
    :destination(e) if e.reason is :full => :no_room
    :destination(e) if e.reason is :too_large => :too_large
    :destination(e) if e.reason is :invalid | :exists => :refused
    :destination(_) | :overlap | :draft_lost | :interrupted => none
  }
}

fn Courier.record_delivery(edit self, edit storage: any Storage, index: Size, version: Version) {
  edition = @jobs[index].bundle.edition(version)
  @inventory.add(edition)
  @jobs[index].take_stock(@inventory)
  @jobs[index].attempt(version) = :absent
  @in_hand = none
  say("delivered {edition}")

  if version is :full { @end_attempt(edit storage, index, :reduced, :absent) }
  @measure_room(storage)

  // A removal that failed may hold the room that another bundle is short of.
  if @jobs.any(job => job.is_out_of_room()) { @inventory.retry_failed_removals() }
}

// Removing an older forecast may have made room for a version that had none.
fn Courier.measure_room(edit self, storage: any Storage) {
  free = storage.free_space() catch _ { none }
  @room = free.map(bytes => bytes + @jobs.sum(job => job.bytes_in_drafts()))
  room = @room else return
  for edit job in @jobs { job.reopen_what_fits(room) }
}

// Returns whether there was a folder that would go. They go one at a time, since each may make the
// room that was wanted.
fn Courier.remove_one(edit self, edit storage: any Storage) -> Bool {
  started = Clock.monotonic()
  patience = @patience_for(:removal, syncs_to_retire, started)
  tasks.limit_waits(@reserve.safe_time_left(started), () => {
    elapsed = @inventory.remove_next(edit storage, patience) catch trouble {
      @record_cut_short(:removal)
      @reserve.record_other(syncs_to_retire, Clock.monotonic() - started)
      fail trouble
    }

    @cut_short.swap_remove(:removal)
    @reserve.record_other(syncs_to_retire, elapsed else Clock.monotonic() - started)
    if elapsed is not none { @measure_room(storage) }
    elapsed is not none
  })
}

fn Courier.end_attempt(
  edit self,
  edit storage: any Storage,
  index: Size,
  version: Version,
  take ending: Attempt,
) {
  :open(draft) = replace(edit @jobs[index].attempt(version), ending) else return
  if @in_hand == draft.edition { @in_hand = none }
  storage.discard(draft.edition) catch _ {}  // Closing the storage removes it in any case.
}
