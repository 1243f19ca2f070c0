// The simple way to predict how long work will take.
//
// A piece costs a fixed overhead, which is mostly its sync, and a time that depends on its size.
// The two are measured apart, or a run of small files would look like a collapse in speed.

// Pieces are whole blocks, so that writing one never puts the one before it at risk.
pub const block_size = 4096
pub const min_piece_size = 4 * block_size

// After a fall in speed, nothing can be done until the piece ends.
pub const max_piece_size = 1 << 20

pub const piece_time = 500ms  // The plan can only change between pieces, so they're kept short.

// Jitter in the overhead mustn't look like an infinite speed, so at least one part in this many of
// a piece's time is put down to its bytes.
const transfer_floor = 10

// `syncs` counts those that are needed however small the files are.
pub data Work { bytes: Int, syncs: Int }

pub fn Work.fewest_pieces(self) -> Int { max(@syncs + @bytes / max_piece_size, 1) }

// `speed` is in bytes a second, and is none until it has been measured.
pub data Pace { overhead: Duration = 0s, speed: F64? = none }

// What hasn't been measured counts as free, so that it gets tried.
pub fn Pace.time_for(self, work: Work) -> Duration {
  waiting = @overhead * (work.syncs + work.bytes / @best_piece_size())
  speed = @speed else return waiting
  waiting + (Duration.from_float_seconds(F64(work.bytes) / speed) else forever)
}

// Returns the bytes a second that a long file gets, with its syncs.
pub fn Pace.throughput(self) -> Int? {
  piece = F64(@best_piece_size())
  (piece / (@overhead.float_seconds() + piece / try @speed)).to_int()
}

// Where a sync is slow, pieces have to be longer, or most of the time would go on syncs.
pub fn Pace.best_piece_size(self) -> Int {
  speed = @speed else return max_piece_size
  bytes = speed * max(piece_time, @overhead * 4).float_seconds()
  bytes.to_int_clamped(min_piece_size, max_piece_size).round_up(block_size)
}

// Returns how much of a piece's time went on its bytes.
pub fn Pace.transfer_time(self, elapsed: Duration) -> Duration {
  max(elapsed - @overhead, max(elapsed / transfer_floor, 1us))
}

// That floor may take some of a sync's time for the bytes'. Returns the most that it really took.
pub fn longest_sync(measured: Duration) -> Duration {
  measured * transfer_floor / (transfer_floor - 1)
}
