// An essential bundle goes reduced first, whatever then happens to the speed. An optional one
// doesn't.
import system { FakeStdout }
import ../link { essential, optional, summary }
import ../manifest { Bundle }
import ../progress { Audience, StandardOutput }
import ../session { Speed, SpeedOrNone, healthy, run_minute, storage_at }

with Stdout = FakeStdout.new(), Audience = StandardOutput.new(is_terminal: false)

type HighSpeed = Int where 1000 <= it <= 100_000
type LowSpeed = Int where 100 <= it <= 1000
type Fall = Int where 100 <= it <= 3000  // in hundredths of a second
type FullSize = Int where 1 <= it <= 50_000
type Percent = Int where 0 <= it <= 100

fn three_essentials() -> List<Bundle> {
  [essential("a", 1200, 4), essential("b", 500, 4), essential("c", 1800, 120)]
}

test "an optional bundle on healthy storage is only ever copied in full" {
  (outcome, after) = run_minute([optional("a", 1000, 100)], healthy())
  expect outcome is :essentials_delivered and after.has_final_note() and not after.is_open
  expect summary(after.worked_on) == "a full" and summary(after.present) == "a full"
}

test "on healthy storage the reduced versions arrive first, and the full ones replace them" {
  (outcome, after) = run_minute(three_essentials(), healthy())
  expect summary(after.published) == "a reduced, b reduced, c reduced, a full, b full, c full"
  expect summary(after.present) == "a full, b full, c full"
  expect outcome is :essentials_delivered and after.has_final_note() and not after.is_open
}

test "the reduced versions arrive before the storage dies" {
  (outcome, after) = run_minute(three_essentials(), storage_at([(0s, 100), (8s, 0)]))
  expect summary(after.present) == "a reduced, b reduced, c reduced"
  expect outcome is :no_final_note(_) and after.note.contains("Copying did not finish.")
}

// The sizes are in proportion to the first speed, at which the reduced versions need under 8 s.
test "whatever the storage does after the reduced versions could have gone, the essentials arrive" (
  before: Speed,
  later: SpeedOrNone,
  sizes: [(FullSize, Percent); 3],
) {
  bundles = List.filled_by(3, i => {
    (full, percent) = sizes[i]
    essential("e{i}", full, before * percent / 100)
  })

  (_, after) = run_minute(bundles, storage_at([(0s, Int(before)), (8s, Int(later))]))
  expect after.published.first_items(3).map(edition => edition.subject)
    == bundles.map(bundle => bundle.subject())
}

test "both essential bundles arrive before the speed collapses" {
  bundles = [essential("a", 40_000, 20), essential("b", 20)]
  (_, after) = run_minute(bundles, storage_at([(0s, 4000), (2s, 10)]))
  expect summary(after.present) == "a reduced, b full"
}

test "a fall from a high speed doesn't cost the rest of the run" {
  bundles = [essential("a", 300_000, 4), optional("b", 500)]
  (outcome, after) = run_minute(bundles, storage_at([(0s, 30_000), (5s, 100)]))
  expect summary(after.present) == "a reduced, b full"
  expect outcome is :essentials_delivered and after.has_final_note()
}

// The full version can't be finished. At the lowest speed 1 MiB takes 11 s, and the optional
// bundle 5.
test "however fast the storage was, a fall in speed leaves time for a small bundle and the note" (
  high: HighSpeed,
  low: LowSpeed,
  fall: Fall,
) {
  bundles = [essential("a", high * fall / 100 + low * 60, 4), optional("b", 500)]
  (outcome, after) = run_minute(bundles, storage_at([(0s, Int(high)), (10ms * fall, Int(low))]))
  expect outcome is :essentials_delivered and after.note.contains("Nothing was omitted.")
  expect after.calls.all(call => call.bytes <= 1 << 20)
}

test "at a steady 30 MB/s, 200 MB arrives within twenty seconds" {
  (outcome, after) = run_minute([essential("a", 200_000)], storage_at([(0s, 30_000)]))
  expect outcome is :essentials_delivered and after.now() <= 20s
}
