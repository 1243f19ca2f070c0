// Measures the storage as pieces of files are written to it, and predicts how long work will take.
//
// A piece costs a fixed overhead, which is mostly its sync, and a time that depends on its size.
// The two are measured apart, or a run of small files would look like a collapse in speed.

// Pieces are whole blocks, so that writing one never puts the one before it at risk.
pub const block_size = 4096
const min_piece_size = 4 * block_size
const max_piece_size = 16 << 20

const piece_time = 500ms  // The plan can only change between pieces, so they're kept short.
const memory = 2s         // A measurement loses half its weight when a piece takes this long.
const pieces_between_probes = 8

// `syncs` counts those that are needed however small the files are.
pub data Work { bytes: Int, syncs: Int }

// `speed` is in bytes a second, and is none until it has been measured.
pub type Pace { overhead: Duration = 0s, speed: F64? = none }

// What hasn't been measured counts as free, so that it gets tried.
pub fn Pace.time_for(self, work: Work) -> Duration {
  waiting = @overhead * (work.syncs + work.bytes / @best_piece_size())
  speed = @speed else return waiting
  waiting + (Duration.from_float_seconds(F64(work.bytes) / speed) else forever)
}

// Returns the bytes a second that a long file gets, with its syncs.
pub fn Pace.throughput(self) -> Int? {
  piece = F64(@best_piece_size())
  (piece / (@overhead.float_seconds() + piece / try @speed)).to_int()
}

// Where a sync is slow, pieces have to be longer, or most of the time would go on syncs.
fn Pace.best_piece_size(self) -> Int {
  speed = @speed else return max_piece_size
  bytes = speed * max(piece_time, @overhead * 4).float_seconds()
  bytes.to_int_clamped(min_piece_size, max_piece_size).round_up(block_size)
}

pub type Meter {
  pub readonly pace: Pace = Pace {},
  best: Pace = Pace {},
  has_overhead: Bool = false,
  recent_bytes: F64 = 0.0,
  recent_seconds: F64 = 0.0,
  piece_size: Int = min_piece_size,
  pieces_until_probe: Int = 0,
}

pub fn Meter.new() -> Meter { Meter {} }

// A probe is a piece of one block, which measures the overhead alone.
pub fn Meter.next_piece_size(self) -> Int {
  if @pieces_until_probe == 0 { block_size } else { @piece_size }
}

// Returns the time that the work would take at twice the best pace so far.
pub fn Meter.best_case_for(self, work: Work) -> Duration { @best.time_for(work) / 2 }

// `elapsed` has to include the piece's sync, or this would measure the kernel's cache.
pub fn Meter.record(edit self, bytes: Int, elapsed: Duration) {
  if bytes <= block_size { @record_overhead(elapsed) } else { @record_transfer(bytes, elapsed) }
  @best.overhead = min(@best.overhead, @pace.overhead)
}

fn Meter.record_overhead(edit self, elapsed: Duration) {
  if not @has_overhead { (@pace.overhead, @best.overhead) = (elapsed, elapsed) }
  @has_overhead = true
  @pace.overhead = min(elapsed, (@pace.overhead + elapsed) / 2)
  @pieces_until_probe = pieces_between_probes
}

fn Meter.record_transfer(edit self, bytes: Int, elapsed: Duration) {
  // A piece that's far slower than expected doesn't show which of the two costs has gone up.
  is_surprise = @pace.speed is not none and elapsed > @pace.time_for(Work { bytes, syncs: 1 }) * 2
  @pieces_until_probe = if is_surprise { 0 } else { max(@pieces_until_probe - 1, 0) }
  @pace.overhead = min(@pace.overhead, elapsed)

  // The floor keeps jitter in the overhead from looking like an infinite speed.
  transfer_time = max(elapsed - @pace.overhead, max(elapsed / 10, 1us))
  weight = memory.float_seconds() / (memory + elapsed).float_seconds()
  @recent_bytes = @recent_bytes * weight + F64(bytes)
  @recent_seconds = @recent_seconds * weight + transfer_time.float_seconds()
  speed = @recent_bytes / @recent_seconds
  @pace.speed = speed

  // Pieces grow by steps, so that one lucky measurement can't commit minutes to a single piece.
  // Those that are still far too small say little about what the storage can do.
  wanted = @pace.best_piece_size()
  @piece_size = min(wanted, max(@piece_size, bytes.round_up(block_size) * 4))
  if wanted <= bytes * 4 { @best.speed = max(@best.speed else speed, speed) }
}
