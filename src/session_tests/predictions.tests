// At a steady pace, an essential version that fits goes before optional bundles, and a hopeless one
// gives way to them.
import system { FakeStdout }
import ../link { Link, essential, optional, summary }
import ../progress { Audience, StandardOutput }
import ../session { full, run_minute, storage_at }

with Stdout = FakeStdout.new(), Audience = StandardOutput.new(is_terminal: false)

table Speeds | kilobytes: Int {
  crawl      | 4
  slow       | 10
  fair       | 100
  good       | 1000
  fast       | 8000
  top        | 50_000
}

table Syncs | time: Duration {
  instant   | 1ms
  quick     | 10ms
  fair      | 30ms
  slow      | 100ms
  long      | 1s
}

table Sizes    | bytes: Int {
  tiny         | 60
  small        | 2000
  over_a_block | 5000
  medium       | 20_000
  large        | 100_000
  whole        | 1 << 40
}

data Steady { speed: Speeds, sync: Syncs }

fn Steady.link(self) -> Link { storage_at([(0s, @speed.kilobytes)], sync: @sync.time) }

fn Steady.time_for(self, bytes: Int) -> Duration {
  piece = (@speed.kilobytes * max(@sync.time * 4, 500ms).ms()).clamp(16_000, 1 << 20)
  @sync.time * (1 + bytes / piece) + 1ms * (bytes + 70) / @speed.kilobytes
}

// Returns the sizes of some files that take about that long, unless that would be over 1,000.
fn Steady.files(self, size: Sizes, time: Duration) -> List<Int> {
  bytes = min(size.bytes, (1 << 30) * time.ms() / @time_for(1 << 30).ms())
  List.filled((time.micros() / @time_for(bytes).micros()).clamp(1, 1000), bytes)
}

test "a forecast of tiny files on slow storage arrives before an optional bundle starts" {
  var storage = storage_at([(0s, 10)], sync: 10ms)
  forecast = storage.with_folder(essential("a", 0), [5000] + List.filled(400, 60))
  (outcome, after) = run_minute([forecast, optional("b", 480)], storage)
  expect outcome is :essentials_delivered and summary(after.worked_on) == "a full, b full"
  expect summary(after.present_at_start[1]) == "a full"
}

test "fast storage with slow syncs doesn't lose a full version to an optional one's tiny files" {
  var storage = storage_at([(0s, 8000)], sync: 100ms)
  forecast = storage.with_folder(essential("a", 0, 6), [6000, 100_000_000])
  clouds = storage.with_folder(optional("b", 0), List.filled(400, 300))
  (outcome, after) = run_minute([forecast, clouds], storage)
  expect outcome is :essentials_delivered and summary(after.published) == "a reduced, a full"
  expect not after.note.contains("REDUCED VERSION ONLY")
}

test "a hopeless forecast of mid-sized files gives way to an optional bundle" {
  var storage = storage_at([(0s, 1000)], sync: 5ms)
  forecast = storage.with_folder(essential("a", 0), List.filled(1500, 100_000))
  (_, after) = run_minute([forecast, optional("b", 15_000)], storage)
  expect summary(after.published) == "b full"
}

// The speed is measured on the first files, and then on the optional bundle's, which are unlike the
// rest. Drawn cases would seldom meet the few that matter, so it tries them all.
test "at a steady pace, optional bundles hold up no essential version that needs under half the time" {
  set_time_limit(120s)
  pace = Steady { speed: each(Speeds.all), sync: each(Syncs.all) }
  (rest, extra) = each((Sizes.whole, Sizes.tiny), (each(Sizes.tiny, Sizes.small), Sizes.whole))
  sizes = pace.files(each(Sizes.tiny, Sizes.over_a_block, Sizes.large), 3s) + pace.files(rest, 22s)
  var storage = pace.link()
  forecast = storage.with_folder(essential("a", 0, each<Int?>(6, none)), sizes)
  clouds = storage.with_folder(optional("b", 0), pace.files(extra, 45s))

  (_, plain) = run_minute([forecast], storage)
  (_, after) = run_minute([forecast, clouds], Link { ..storage, start: Clock.monotonic() })
  for edition, time in plain.published_at {
    if time < 30s {
      expect after.published_at.get(edition) is some(later) and later <= time + 1s
    }
  }
}

test "at a steady pace, an essential version that needs three times the time gives way" {
  set_time_limit(120s)
  pace = Steady { speed: each(Speeds.all), sync: each(Syncs.all) }
  half = pace.files(each(Sizes.all), 90s)
  if half.size == 1000 { return }  // It would take less.

  var storage = pace.link()
  forecast = storage.with_folder(essential("a", 0, each<Int?>(1, none)), half + half)
  clouds = storage.with_folder(optional("b", 0), pace.files(each(Sizes.tiny, Sizes.whole), 25s))
  (_, after) = run_minute([forecast, clouds], storage)
  expect after.published.has(full("b"))
}
