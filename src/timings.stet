// A few pieces that were really timed, which show how far a pace can be believed.
import ./pace { Work, block_size, piece_time }

type Timing { bytes: Int, time: Duration, is_doubtful: Bool = false }

pub type Timings {
  pub readonly probe_size: Int = 0,  // the latest
  least_probe_size: Int = block_size,
  largest: Timing? = none,  // since the pace last changed
  fastest: Timing? = none,  // in bytes a second, with its sync
}

pub fn Timings.new() -> Timings { Timings {} }

pub fn Timings.record_probe(edit self, bytes: Int, time: Duration) {
  (@probe_size, @least_probe_size) = (bytes, min(@least_probe_size, bytes))
  @record(Timing { bytes, time })
}

// One that may have had a stall in it is only believed if another would be costly to time.
pub fn Timings.record_transfer(edit self, bytes: Int, time: Duration, is_doubtful: Bool) {
  piece = Timing { bytes, time, is_doubtful }
  if not is_doubtful { return @record(piece) }
  @largest = if time > piece_time * 2 { piece } else { none }
}

fn Timings.record(edit self, piece: Timing) {
  largest = @largest else piece
  is_larger =
    piece.bytes > largest.bytes or (piece.bytes == largest.bytes and piece.time <= largest.time)
  is_outdated = piece.bytes > block_size and (largest.is_doubtful or piece.time > largest.time)
  if is_larger or is_outdated { @largest = piece }

  fastest = @fastest else piece
  if piece.bytes > 0 and piece.time * fastest.bytes <= fastest.time * piece.bytes {
    @fastest = piece
  }
}

// Returns that size, or the largest that has been timed if that's less.
pub fn Timings.within_largest(self, bytes: Int) -> Int { min(bytes, @largest?.bytes else bytes) }

// This goes by the pieces on either side of that size. The smallest probe is taken to cost
// `least_overhead`, and the latest one `overhead`.
pub fn Timings.least_time_for_piece(
  self,
  bytes: Int,
  least_overhead: Duration,
  overhead: Duration,
) -> Duration {
  smallest = Timing { bytes: @least_probe_size, time: least_overhead }
  probe = Timing { bytes: @probe_size, time: overhead }
  if bytes < smallest.bytes {
    return between(Timing { bytes: 0, time: 0s }, smallest, bytes)
  }

  if bytes < probe.bytes { return between(smallest, probe, bytes) }

  largest = @largest else return probe.time
  if bytes < largest.bytes { return between(probe, largest, bytes) }

  // A transfer that's brief, or is lost beside its sync, says nothing of a larger one.
  transfer = largest.time - probe.time
  if transfer < max(piece_time / 4, probe.time) { return largest.time }
  probe.time + transfer * bytes / largest.bytes
}

// Returns the time of a piece whose size lies between those two's.
fn between(low: Timing, high: Timing, bytes: Int) -> Duration {
  low.time + max(high.time - low.time, 0s) * (bytes - low.bytes) / max(high.bytes - low.bytes, 1)
}

// Returns what the work would take in pieces like the fastest, if any has been timed.
pub fn Timings.time_like_fastest(self, work: Work) -> Duration? {
  piece = try @fastest
  piece.time * min(work.fewest_pieces(), work.bytes / piece.bytes)
}
