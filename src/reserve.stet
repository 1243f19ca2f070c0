// Works out how much time to keep back for the note, from how the storage is behaving now.
//
// One late step may be a stall that has passed, or the start of a slower pace. Taking it for the
// wrong one would lose either a bundle or the note. So the plan only believes a delay that two
// writes in a row have shown, but no step starts unless the note could follow at the latest pace.
import ./pace { Work, block_size, longest_sync }

const syncs_per_note = 2
pub const syncs_to_retire = 3

// These are for the step that's cut off, the listing and the note.
const least_syncs_to_close = 2 + syncs_per_note

// This leaves some for removing an outdated forecast and the drafts too.
const syncs_to_close = 6

// One is for the note, and one for removing outdated forecasts.
const listings_to_close = 2

const slow_listing = 500ms
const least_patience = 2s
const least_worth_resuming = 2s

pub type Reserve {
  deadline: MonotonicTime,
  window: Duration,
  note_size: Size,  // The final note is seldom much larger than this.

  // What a sync took in the last two writes, with any lateness put down to it.
  sync: Duration = 0s,
  sync_before: Duration = 0s,
  suspected_sync: Duration = 0s,  // what the other calls since then suggest
  unexplained: Duration = 0s,     // the last piece's time, unless it was a probe

  listing: Duration? = none,  // the quickest of the outgoing folder so far, without its sync

  // These are in bytes a second. Small writes can't measure the speed, but they set a floor.
  speed: F64? = none,
  least_speed: F64 = 0.0,
  overall_speed: F64? = none,  // of the last piece that wasn't a probe, with its sync
}

pub fn Reserve.new(deadline: MonotonicTime, window: Duration, note_size: Size) -> Reserve {
  Reserve { deadline, window, note_size }
}

pub fn Reserve.allow_for_longer_note(edit self, extra: Size) { @note_size += extra }

// `speed` leaves out the syncs, and is none if it hasn't been measured.
pub fn Reserve.record_piece(edit self, size: Size, elapsed: Duration, speed: F64?) {
  // A late piece has pulled that speed down, which would hide its lateness.
  @speed = speed.map(latest => max(latest, @speed else latest))
  @record_write(Work { bytes: size, syncs: 1 }, elapsed)
  (@speed, @unexplained) = (speed, if size > block_size { elapsed } else { 0s })
  if size > block_size {
    @overall_speed = F64(size) / max(elapsed, 1us).float_seconds()
  }
}

pub fn Reserve.record_note(edit self, size: Size, elapsed: Duration) {
  @record_write(Work { bytes: size, syncs: syncs_per_note }, elapsed)
}

fn Reserve.record_write(edit self, work: Work, elapsed: Duration) {
  sync = max(elapsed - transfer_time(work.bytes, @speed), 0s) / work.syncs
  (@sync_before, @sync, @suspected_sync) = (@sync, sync, sync)
  @least_speed = max(@least_speed, F64(work.bytes) / max(elapsed, 1us).float_seconds())
}

// The listing for a note often waits out a stall, so only the quickest one is believed.
pub fn Reserve.record_listing(edit self, elapsed: Duration) {
  @listing = min(@listing else forever, max(elapsed - @sync, 0s))
}

pub fn Reserve.is_listing_slow(self) -> Bool { @listing_time() > slow_listing }

fn Reserve.listing_time(self) -> Duration { @listing else 0s }

// A call that fails or only syncs folders may be quick on slow storage, so it can only be bad news.
pub fn Reserve.record_other(edit self, syncs: Int, elapsed: Duration) {
  @suspected_sync = max(@suspected_sync, elapsed - @believed_sync() * (syncs - 1))
}

fn Reserve.believed_sync(self) -> Duration { min(@sync, @sync_before) }

// When the copying is expected to end.
pub fn Reserve.cutoff(self) -> MonotonicTime { @deadline - @closing_time(@believed_sync()) }

// When it has to end if the last step's pace lasts.
pub fn Reserve.safe_cutoff(self) -> MonotonicTime { @deadline - @closing_time(@suspected_sync) }

pub fn Reserve.safe_time_left(self, now: MonotonicTime) -> Duration {
  max(@safe_cutoff() - now, 0s)
}

// When it has to end however quick the storage is.
pub fn Reserve.last_cutoff(self) -> MonotonicTime { @deadline - @margin() }

fn Reserve.margin(self) -> Duration { max(@window / 30, 1s) }

// Half of the time is left for copying, unless the note can't do without it.
fn Reserve.closing_time(self, sync: Duration) -> Duration {
  ample = @margin()
    + sync * syncs_to_close
    + @listing_time() * listings_to_close
    + @note_transfer_time() * 2
  max(min(ample, @window / 2), @least_closing_time(sync))
}

fn Reserve.least_closing_time(self, sync: Duration) -> Duration {
  sync * least_syncs_to_close + @listing_time() + @note_transfer_time()
}

fn Reserve.note_transfer_time(self) -> Duration {
  transfer_time(@note_size, @speed else @least_speed)
}

// Returns how large the next piece may be, since one that's cut off still holds up the note.
pub fn Reserve.largest_piece(self, now: MonotonicTime) -> Int {
  bytes_in(@safe_cutoff() - now, @speed)
}

// The speed comes out too high if the syncs are quicker than was thought. A piece of this size
// leaves time for the note even if they take no time at all.
pub fn Reserve.surest_piece(self, now: MonotonicTime) -> Int {
  bytes_in(@deadline - @least_closing_time(@suspected_sync) - now, @overall_speed)
}

// Only a probe shows how much of a piece's time was its sync. If it all was, another piece and a
// probe would still have to leave time for the note.
pub fn Reserve.needs_probe(self, now: MonotonicTime) -> Bool {
  now + @unexplained * (2 + syncs_per_note) >= @last_cutoff()
}

// A read shows nothing of what a write would take, so in a long reading that's measured again.
pub fn Reserve.is_out_of_date(self, now: MonotonicTime, last_write: MonotonicTime) -> Bool {
  now - last_write > max((@deadline - now) / 10, @believed_sync() * 4)
}

// Returns how long to wait for a call that makes several syncs. If it's later than that, they may
// have become so slow that the rest of them would take the note's time.
pub fn Reserve.patience(self, syncs: Int, now: MonotonicTime) -> Duration {
  claim result <= max(@safe_cutoff() - now, 0s)

  left = @safe_time_left(now)
  min(@sync * syncs + max(left / syncs_to_close, least_patience), left)
}

// A removal that's cut off leaves its syncs to be made again at the very end.
pub fn Reserve.can_remove_by_cutoff(self, now: MonotonicTime) -> Bool {
  now + @believed_sync() * syncs_to_retire < @safe_cutoff()
}

// Whether one more folder can be removed after the note, and then the drafts, which takes a sync.
pub fn Reserve.can_remove_by_deadline(self, now: MonotonicTime, last_removal: Duration) -> Bool {
  // A piece's sync may be measured too short, unlike the note's.
  sync = max(min(@sync, longest_sync(@believed_sync())), last_removal / syncs_to_retire)
  now + sync * (syncs_to_retire + 1) < @deadline
}

// Whether there's time for a probe and then tidying up, and for copying if the probe is quick.
pub fn Reserve.has_time_to_probe(self, now: MonotonicTime) -> Bool {
  closing = @listing_time() * listings_to_close + transfer_time(2 * @note_size, @speed)
  now + @resuming_time(@believed_sync()) + closing < @last_cutoff()
}

// The probe's time may all have been its sync, and both notes would then still have to fit.
pub fn Reserve.has_time_to_resume(self, now: MonotonicTime, probe_time: Duration) -> Bool {
  now + @resuming_time(@sync) < @safe_cutoff()
    and now + probe_time * 2 * syncs_per_note < @last_cutoff()
}

// The provisional note has to be put back, and then a block copied, with some time to spare.
fn Reserve.resuming_time(self, sync: Duration) -> Duration {
  sync * (syncs_per_note + 1)
    + transfer_time(@note_size + block_size, @speed)
    + least_worth_resuming
}

fn transfer_time(bytes: Int, speed: F64?) -> Duration {
  Duration.from_float_seconds(F64(bytes) / (speed else return 0s)) else forever
}

fn bytes_in(time: Duration, speed: F64?) -> Int {
  ((speed else return Int.max_value()) * time.float_seconds()).to_int_clamped(0, Int.max_value())
}
