data Device { speed: Int, overhead: Duration }

fn Device.time_for(self, bytes: Int) -> Duration { @overhead + 1s * bytes / @speed }

// Copies a long file for that long, and returns how many bytes got across.
fn Meter.copy_for(edit self, device: Device, time: Duration) -> Int {
  var spent = 0s, bytes = 0
  while spent < time {
    size = @next_piece_size()
    expect size % block_size == 0
    @record(size, device.time_for(size))
    spent += device.time_for(size)
    bytes += size
  }

  bytes
}

test "the next minute is predicted to within a fifth, whatever the storage was like before" {
  before = Device { speed: each(20_000, 5_000_000), overhead: each(1ms, 1s) }
  after = Device { speed: each(20_000, 300_000, 5_000_000), overhead: each(1ms, 100ms, 1s) }
  var meter = Meter.new()
  _ = meter.copy_for(before, 30s)

  // After a collapse, the first piece alone may take minutes, and nothing is learned until it ends.
  _ = meter.copy_for(after, 1us)
  _ = meter.copy_for(after, 1m)

  pace = meter.pace
  bytes = meter.copy_for(after, 1m)
  expect 48s <= pace.time_for(Work { bytes, syncs: 0 }) <= 72s

  // Measuring doesn't cost much of the speed, or of what a sync after each MiB leaves of it.
  most = (1 << 20) * 1m.micros() / after.time_for(1 << 20).micros()
  expect bytes >= min(after.speed * 40, most * 7 / 8)
}

test "a fall or a rise in speed shows within seconds" {
  (fast, slow) =
    (Device { speed: 1_000_000, overhead: 5ms }, Device { speed: 100_000, overhead: 5ms })
  megabyte = Work { bytes: 1_000_000, syncs: 1 }
  var meter = Meter.new()
  _ = meter.copy_for(fast, 1m)
  _ = meter.copy_for(slow, 8s)
  expect meter.pace.time_for(megabyte) > 5s
  expect meter.best_case_for(megabyte) < 600ms

  _ = meter.copy_for(fast, 4s)
  expect meter.pace.time_for(megabyte) < 2s
}

test "a stall is forgotten within a second, whichever piece it was in" {
  device = Device { speed: each(100_000, 2_000_000), overhead: 30ms }
  var meter = Meter.new(device.overhead * 2)
  for _ in 0..each(0..12) { _ = meter.copy_for(device, 1us) }
  size = meter.next_piece_size()
  meter.record(size, device.time_for(size) + each(2s, 30s))

  ten_seconds = Work { bytes: device.speed * 10, syncs: 20 }
  expect meter.best_case_for(ten_seconds) < 10s
  _ = meter.copy_for(device, 1s)
  expect 8s < meter.pace.time_for(ten_seconds) < 14s
}

test "small files aren't taken for a fall in speed" {
  device = Device { speed: 1_000_000, overhead: 100ms }
  var meter = Meter.new()
  _ = meter.copy_for(device, 10s)
  for _ in 0..100 { meter.record(50, device.time_for(50)) }
  expect meter.pace.time_for(Work { bytes: 10_000_000, syncs: 1 }) < 13s
  expect meter.pace.time_for(Work { bytes: 5000, syncs: 100 }) >= 10s
}

test "no size is out of reach on the evidence of the first small pieces" {
  device = Device { speed: 50_000_000, overhead: 1s }
  var meter = Meter.new()
  _ = meter.copy_for(device, each(3s, 4s))
  (gigabyte, real_time) = (Work { bytes: 1 << 30, syncs: 0 }, device.time_for(1 << 20) * 1024)
  expect meter.best_case_for(gigabyte) < real_time < meter.pace.time_for(gigabyte)
}

// An essential bundle is abandoned by this, so too low a figure lets optional material past it.
test "the best case is twice the best pace so far, whether that came early or late" {
  (good, bad) =
    (Device { speed: 1_000_000, overhead: 10ms }, Device { speed: 50_000, overhead: 1s })
  var meter = Meter.new()
  for device in each([good, bad, bad], [bad, good, bad]) { _ = meter.copy_for(device, 1m) }
  expect 4s < meter.best_case_for(Work { bytes: 10_000_000, syncs: 0 }) < 6s
  expect 4s < meter.best_case_for(Work { bytes: 0, syncs: 1000 }) < 8s
}

test "a piece that's far quicker than the overhead alone is followed by a probe" {
  var meter = Meter.new()
  _ = meter.copy_for(Device { speed: 1000, overhead: 2s }, 10s)
  expect meter.next_piece_size() > block_size
  meter.record(min_piece_size, 1s)
  expect meter.next_piece_size() == block_size
}

test "any measurements leave a usable piece size" (pieces: List<(u16, u32)>) {
  var meter = Meter.new()
  for (bytes, micros) in pieces { meter.record(bytes, 1us * micros) }
  expect block_size <= meter.next_piece_size() <= max_piece_size
  expect meter.pace.time_for(Work { bytes: 1 << 60, syncs: 1 }) > 0s or meter.pace.speed is none
}

test "small pieces don't make a large file seem slow, even after a stall in a large one" {
  device = Device { speed: 8_000_000, overhead: 100ms }
  var meter = Meter.new()
  _ = meter.copy_for(device, each(1us, 5s))
  if each(true, false) { meter.record(meter.next_piece_size(), 8s) }
  for _ in 0..100 { meter.record(5000, device.time_for(5000)) }
  expect meter.time_for(Work { bytes: 100 << 20, syncs: 1 }) < device.time_for(1 << 20) * 140
}
