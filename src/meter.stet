// Measures the storage as pieces of files are written to it, and predicts how long work will take.
//
// A piece costs a fixed overhead, which is mostly its sync, and a time that depends on its size.
// The two are measured apart, or a run of small files would look like a collapse in speed.

// Pieces are whole blocks, so that writing one never puts the one before it at risk.
pub const block_size = 4096
const min_piece_size = 4 * block_size
const max_piece_size = 1 << 20  // After a fall in speed, nothing can be done until the piece ends.

const piece_time = 500ms  // The plan can only change between pieces, so they're kept short.
const memory = 2s         // A measurement loses half its weight when a piece takes this long.
const pieces_between_probes = 8

// After a late piece, it takes a probe and another piece to see whether that was only a stall.
pub const pieces_to_be_sure = 3

// `syncs` counts those that are needed however small the files are.
pub data Work { bytes: Int, syncs: Int }

// `speed` is in bytes a second, and is none until it has been measured.
pub type Pace { overhead: Duration = 0s, speed: F64? = none }

// What hasn't been measured counts as free, so that it gets tried.
pub fn Pace.time_for(self, work: Work) -> Duration {
  waiting = @overhead * (work.syncs + work.bytes / @best_piece_size())
  speed = @speed else return waiting
  waiting + (Duration.from_float_seconds(F64(work.bytes) / speed) else forever)
}

// Returns the bytes a second that a long file gets, with its syncs.
pub fn Pace.throughput(self) -> Int? {
  piece = F64(@best_piece_size())
  (piece / (@overhead.float_seconds() + piece / try @speed)).to_int()
}

// Where a sync is slow, pieces have to be longer, or most of the time would go on syncs.
fn Pace.best_piece_size(self) -> Int {
  speed = @speed else return max_piece_size
  bytes = speed * max(piece_time, @overhead * 4).float_seconds()
  bytes.to_int_clamped(min_piece_size, max_piece_size).round_up(block_size)
}

type Timing { bytes: Int, time: Duration, is_doubtful: Bool = false }

// Returns the time of a piece whose size lies between those two's.
fn between(low: Timing, high: Timing, bytes: Int) -> Duration {
  low.time + max(high.time - low.time, 0s) * (bytes - low.bytes) / max(high.bytes - low.bytes, 1)
}

fn Work.fewest_pieces(self) -> Int { max(@syncs + @bytes / max_piece_size, 1) }

pub type Meter {
  pub readonly pace: Pace = Pace {},
  pub readonly raw_speed: F64? = none,  // without syncs, by the last piece that was no surprise
  best: Pace = Pace {},
  has_overhead: Bool = false,
  probe_size: Int = 0,
  least_probe_size: Int = block_size,
  largest: Timing? = none,  // since the pace last changed
  fastest: Timing? = none,  // in bytes a second, with its sync
  last_elapsed: Duration,
  pub readonly is_in_doubt: Bool = false,  // The speed so far may have had a stall in it.
  recent_bytes: F64 = 0.0,
  recent_seconds: F64 = 0.0,
  piece_size: Int = min_piece_size,
  pieces_until_probe: Int = 0,
}
  claim @piece_size <= max_piece_size

// `last_elapsed` is how long the write before the first piece took.
pub fn Meter.new(last_elapsed: Duration = forever) -> Meter { Meter { last_elapsed } }

// A probe is a piece of one block, which measures the overhead alone.
pub fn Meter.next_piece_size(self) -> Int {
  if @pieces_until_probe == 0 { block_size } else { @piece_size }
}

// The pace can be many times too slow for pieces that are unlike those it was measured on, since a
// probe's bytes count as overhead and a small piece can't show a high speed. So it's only believed
// as far as the pieces bear it out, plus a third for the syncs of pieces under the largest size.
pub fn Meter.time_for(self, work: Work) -> Duration {
  pieces = work.fewest_pieces()
  size = work.bytes / pieces

  // With only probes to go by, the pace can't tell a tiny file from one that fills a block.
  if @pace.speed is none {
    return @least_time_for_piece(min(size, @largest?.bytes else size)) * pieces
  }

  min(@pace.time_for(work), @least_time_for_piece(size) * pieces * 4 / 3)
}

// This goes by the pieces that have been timed on either side of that size.
fn Meter.least_time_for_piece(self, bytes: Int) -> Duration {
  smallest = Timing { bytes: @least_probe_size, time: @best.overhead }
  probe = Timing { bytes: @probe_size, time: @pace.overhead }
  if bytes < smallest.bytes {
    return between(Timing { bytes: 0, time: 0s }, smallest, bytes)
  }

  if bytes < probe.bytes { return between(smallest, probe, bytes) }

  largest = @largest else return probe.time
  if bytes < largest.bytes { return between(probe, largest, bytes) }

  // A transfer that's brief, or is lost beside its sync, says nothing of a larger one.
  transfer = largest.time - probe.time
  if transfer < max(piece_time / 4, probe.time) { return largest.time }
  probe.time + transfer * bytes / largest.bytes
}

// Returns the time that the work would take at twice the best pace so far.
pub fn Meter.best_case_for(self, work: Work) -> Duration {
  // Small files never show the best speed, but they do show what more like them would take.
  if @best.speed is none and @fastest is some(piece) {
    like_it = piece.time * min(work.fewest_pieces(), work.bytes / piece.bytes)
    return max(@best.time_for(work), like_it) / 2
  }

  @best.time_for(work) / 2
}

// `elapsed` has to include the piece's sync, or this would measure the kernel's cache.
pub fn Meter.record(edit self, bytes: Int, elapsed: Duration) {
  if bytes <= block_size {
    @record_overhead(bytes, elapsed)
  } else {
    @record_transfer(bytes, elapsed)
  }

  @best.overhead = min(@best.overhead, @pace.overhead)
  @last_elapsed = elapsed
}

fn Meter.record_overhead(edit self, bytes: Int, elapsed: Duration) {
  // This may be a stall, so it's only believed if another probe agrees.
  if elapsed > max(@last_elapsed * 2, piece_time) {
    @pieces_until_probe = 0
    return @doubt_speed()
  }

  if not @has_overhead { (@pace.overhead, @best.overhead) = (elapsed, elapsed) }
  (@has_overhead, @probe_size, @least_probe_size) = (true, bytes, min(@least_probe_size, bytes))
  @record_timing(Timing { bytes, time: elapsed })

  // The speed was worked out from the overhead, so after a big change both are measured again.
  has_changed = @is_far_from_overhead(elapsed)
  if has_changed { @doubt_speed() }

  believed = if @is_in_doubt { @last_elapsed } else { (@pace.overhead + elapsed) / 2 }
  @pace.overhead = min(elapsed, believed)
  @pieces_until_probe = if has_changed { 0 } else { pieces_between_probes }
}

fn Meter.is_far_from_overhead(self, elapsed: Duration) -> Bool {
  (elapsed - @pace.overhead).abs() > max(min(elapsed, @pace.overhead), piece_time / 2)
}

// The speed is measured afresh, starting with a small piece.
pub fn Meter.doubt_speed(edit self) { (@is_in_doubt, @piece_size) = (true, min_piece_size) }

fn Meter.record_transfer(edit self, bytes: Int, elapsed: Duration) {
  is_first = @pace.speed is none  // There's nothing to tell a stall in this one by.

  // A piece that's far slower than expected doesn't show which of the two costs has gone up.
  // One that's far quicker than the overhead alone shows that the speed was worked out too high.
  is_surprise = elapsed > @expected_time(bytes) * 2
    or (elapsed < @pace.overhead and @is_far_from_overhead(elapsed))
  @pieces_until_probe = if is_surprise { 0 } else { max(@pieces_until_probe - 1, 0) }
  @pace.overhead = min(@pace.overhead, elapsed)

  // The floor keeps jitter in the overhead from looking like an infinite speed.
  transfer_time = max(elapsed - @pace.overhead, max(elapsed / 10, 1us))

  // This is how a stall that has passed leaves no trace.
  if @is_in_doubt { (@recent_bytes, @recent_seconds) = (0.0, 0.0) }
  weight = memory.float_seconds() / (memory + elapsed).float_seconds()
  @recent_bytes = @recent_bytes * weight + F64(bytes)
  @recent_seconds = @recent_seconds * weight + transfer_time.float_seconds()
  speed = @recent_bytes / @recent_seconds
  @pace.speed = speed
  piece = Timing { bytes, time: elapsed, is_doubtful: is_surprise or is_first }
  if piece.is_doubtful {
    // It may have had a stall in it, so it's only believed if another would be costly to time.
    @largest = if elapsed > piece_time * 2 { piece } else { none }
  } else {
    @record_timing(piece)
  }

  if is_surprise { return @doubt_speed() }

  // Pieces grow by steps, so that one lucky measurement can't commit minutes to a single piece.
  // Those that are still far too small say little about what the storage can do.
  wanted = @pace.best_piece_size()
  @piece_size = min(wanted, max(@piece_size, bytes.round_up(block_size) * 4))
  if wanted <= bytes * 4 and not is_first { @best.speed = max(@best.speed else speed, speed) }
  @is_in_doubt = is_first

  // The probe's bytes are counted in the overhead. Taking them all from a small piece would leave
  // too little to go by.
  transferred = max(bytes - @probe_size, bytes / 2)
  @raw_speed = min(speed, F64(transferred) / transfer_time.float_seconds())
}

fn Meter.record_timing(edit self, piece: Timing) {
  largest = @largest else piece
  is_larger =
    piece.bytes > largest.bytes or (piece.bytes == largest.bytes and piece.time <= largest.time)
  is_outdated = piece.bytes > block_size and (largest.is_doubtful or piece.time > largest.time)
  if is_larger or is_outdated { @largest = piece }

  fastest = @fastest else piece
  if piece.bytes > 0 and piece.time * fastest.bytes <= fastest.time * piece.bytes {
    @fastest = piece
  }
}

// Until the speed is known, all that can be said is that no block takes longer than a probe.
fn Meter.expected_time(self, bytes: Int) -> Duration {
  if @pace.speed is none {
    return max(@pace.overhead * bytes.ceil_div(block_size), piece_time)
  }

  @pace.time_for(Work { bytes, syncs: 1 })
}
