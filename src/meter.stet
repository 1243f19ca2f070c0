// Measures the storage as pieces of files are written to it, sizes the next piece, and predicts how
// long work will take.
//
// There are two kinds of piece. A probe is a block or less, and measures the overhead. A transfer
// is larger, and measures the speed. Between them they feed two ways of predicting:
// - A `Pace` is that overhead and speed, and gives a time for any work. But it can be many times
//   too slow for pieces that are unlike those it was measured on, since a probe's bytes count as
//   overhead and a small piece can't show a high speed.
// - `Timings` keeps a few of the pieces themselves, and gives the least time that they bear out.
//
// Too long a prediction has a version given up, while too short a one is corrected by copying. So
// `time_for` takes the lower of the two. `best_case_for` goes by the best pace so far, and only
// needs the timings until a best speed is known.
import ./pace { Pace, Work, block_size, max_piece_size, min_piece_size, piece_time }
import ./timings { Timings }

const memory = 2s  // A measurement loses half its weight when a piece takes this long.
const pieces_between_probes = 8
const growth = 4  // Pieces grow by this many times at most.

// After a late piece, it takes a probe and another piece to see whether that was only a stall.
pub const pieces_to_be_sure = 3

// The latest transfers, with less weight on the older ones.
type Recent { bytes: F64 = 0.0, seconds: F64 = 0.0 }

pub type Meter {
  // The predictions go by these.
  pub readonly pace: Pace = Pace {},
  best: Pace = Pace {},
  timings: Timings = Timings.new(),
  pub readonly raw_speed: F64? = none,  // without syncs, by the last piece that was no surprise

  // The next measurement is weighed against these.
  has_overhead: Bool = false,
  last_elapsed: Duration,
  recent: Recent = Recent {},
  pub readonly is_in_doubt: Bool = false,  // The speed so far may have had a stall in it.

  // These size the next piece.
  piece_size: Int = min_piece_size,
  pieces_until_probe: Int = 0,
}
  claim @piece_size <= max_piece_size

// `last_elapsed` is how long the write before the first piece took.
pub fn Meter.new(last_elapsed: Duration = forever) -> Meter { Meter { last_elapsed } }

pub fn Meter.next_piece_size(self) -> Int {
  if @pieces_until_probe == 0 { block_size } else { @piece_size }
}

// The timings get a third more, for the syncs of pieces under the largest size.
pub fn Meter.time_for(self, work: Work) -> Duration {
  pieces = work.fewest_pieces()
  size = work.bytes / pieces

  // With only probes to go by, the pace can't tell a tiny file from one that fills a block.
  if @pace.speed is none {
    return @time_by_timings(@timings.within_largest(size)) * pieces
  }

  min(@pace.time_for(work), @time_by_timings(size) * pieces * 4 / 3)
}

fn Meter.time_by_timings(self, piece_size: Int) -> Duration {
  @timings.least_time_for_piece(
    piece_size,
    least_overhead: @best.overhead,
    overhead: @pace.overhead,
  )
}

// Returns the time that the work would take at twice the best pace so far.
pub fn Meter.best_case_for(self, work: Work) -> Duration {
  // Small files never show the best speed, but they do show what more like them would take.
  if @best.speed is none and @timings.time_like_fastest(work) is some(time) {
    return max(@best.time_for(work), time) / 2
  }

  @best.time_for(work) / 2
}

// `elapsed` has to include the piece's sync, or this would measure the kernel's cache.
pub fn Meter.record(edit self, bytes: Int, elapsed: Duration) {
  if bytes <= block_size { @record_probe(bytes, elapsed) } else { @record_transfer(bytes, elapsed) }

  @best.overhead = min(@best.overhead, @pace.overhead)
  @last_elapsed = elapsed
}

fn Meter.record_probe(edit self, bytes: Int, elapsed: Duration) {
  // This may be a stall, so it's only believed if another probe agrees.
  if elapsed > max(@last_elapsed * 2, piece_time) { return @probe_again() }

  if not @has_overhead { (@pace.overhead, @best.overhead) = (elapsed, elapsed) }
  @has_overhead = true
  @timings.record_probe(bytes, elapsed)

  // The speed was worked out from the overhead, so after a big change both are measured again.
  has_changed = @is_far_from_overhead(elapsed)
  if has_changed { @doubt_speed() }

  believed = if @is_in_doubt { @last_elapsed } else { (@pace.overhead + elapsed) / 2 }
  @pace.overhead = min(elapsed, believed)
  @pieces_until_probe = if has_changed { 0 } else { pieces_between_probes }
}

fn Meter.is_far_from_overhead(self, elapsed: Duration) -> Bool {
  (elapsed - @pace.overhead).abs() > max(min(elapsed, @pace.overhead), piece_time / 2)
}

// The speed is measured afresh, starting with a small piece.
pub fn Meter.doubt_speed(edit self) { (@is_in_doubt, @piece_size) = (true, min_piece_size) }

fn Meter.probe_again(edit self) {
  @pieces_until_probe = 0
  @doubt_speed()
}

fn Meter.record_transfer(edit self, bytes: Int, elapsed: Duration) {
  is_first = @pace.speed is none  // There's nothing to tell a stall in this one by.
  is_surprise = @is_surprise(bytes, elapsed)
  speed = @update_pace(bytes, elapsed)
  @timings.record_transfer(bytes, elapsed, is_doubtful: is_surprise or is_first)
  if is_surprise { return @probe_again() }

  @is_in_doubt = is_first
  @raw_speed = min(speed, @speed_without_sync(bytes, elapsed))
  if not is_first { @update_best_speed(bytes, speed) }
  @size_next_piece(bytes)
}

// A piece that's far slower than expected doesn't show which of the two costs has gone up. One
// that's far quicker than the overhead alone shows that the speed was worked out too high.
fn Meter.is_surprise(self, bytes: Int, elapsed: Duration) -> Bool {
  elapsed > @expected_time(bytes) * 2
    or (elapsed < @pace.overhead and @is_far_from_overhead(elapsed))
}

// Until the speed is known, all that can be said is that no block takes longer than a probe.
fn Meter.expected_time(self, bytes: Int) -> Duration {
  if @pace.speed is none {
    return max(@pace.overhead * bytes.ceil_div(block_size), piece_time)
  }

  @pace.time_for(Work { bytes, syncs: 1 })
}

// Returns the new speed.
fn Meter.update_pace(edit self, bytes: Int, elapsed: Duration) -> F64 {
  @pace.overhead = min(@pace.overhead, elapsed)

  // This is how a stall that has passed leaves no trace.
  if @is_in_doubt { @recent = Recent {} }
  weight = memory.float_seconds() / (memory + elapsed).float_seconds()
  @recent = Recent {
    bytes: @recent.bytes * weight + F64(bytes),
    seconds: @recent.seconds * weight + @pace.transfer_time(elapsed).float_seconds(),
  }

  speed = @recent.bytes / @recent.seconds
  @pace.speed = speed
  speed
}

// The probe's bytes are counted in the overhead. Taking them all from a small piece would leave too
// little to go by.
fn Meter.speed_without_sync(self, bytes: Int, elapsed: Duration) -> F64 {
  transferred = max(bytes - @timings.probe_size, bytes / 2)
  F64(transferred) / @pace.transfer_time(elapsed).float_seconds()
}

// Pieces that are still far too small say little about what the storage can do.
fn Meter.update_best_speed(edit self, bytes: Int, speed: F64) {
  if @pace.best_piece_size() <= bytes * growth { @best.speed = max(@best.speed else speed, speed) }
}

// Pieces grow by steps, so that one lucky measurement can't commit minutes to a single piece.
fn Meter.size_next_piece(edit self, last_size: Int) {
  grown = max(@piece_size, last_size.round_up(block_size) * growth)
  @piece_size = min(@pace.best_piece_size(), grown)
  @pieces_until_probe = max(@pieces_until_probe - 1, 0)
}
