import system { FakeStdout }
import ./link { Link, essential, link, optional, summary }
import ./progress { Audience, StandardOutput }
import ./samples { edition }

with Stdout = FakeStdout.new(), Audience = StandardOutput.new(is_terminal: false)

fn courier_for(time: Duration, bundles: [Bundle], edit storage: Link) -> Courier {
  var reserve = Reserve.new(storage.start + time + 2s, time, 1)
  reserve.record_note(1, 20ms)
  var inventory = Inventory.new(bundles)
  Courier.new(edit storage, edit inventory, bundles, storage.present, reserve, Meter.new())
}

fn run_for(time: Duration, bundles: [Bundle], take storage: Link) -> Link {
  var courier = courier_for(time, bundles, edit storage)
  courier.copy_bundles(edit storage) catch :interrupted {}
  storage
}

test "with time to spare, only an essential bundle goes reduced first" {
  after = run_for(1m, [essential("a", 1000, 100), optional("b", 1000, 100)], link([(0s, 100)]))
  expect summary(after.present) == "a full, b full"
  expect summary(after.worked_on) == "a reduced, a full, b full"
}

test "a fall in speed downgrades the bundle in hand, to save the next one" {
  bundles = [optional("a", 3000, 200), optional("b", 3000, 200), optional("c", 50)]
  after = run_for(1m, bundles, link([(0s, 100), (10s, 20)]))
  expect summary(after.worked_on).starts_with("a full, a reduced, b reduced, c full")
  expect summary(after.present) == "a reduced, b reduced, c full"
}

test "a fall in speed only costs the essential bundles their upgrades" {
  bundles = [essential("a", 3000, 200), essential("b", 3000, 200), optional("c", 50)]
  after = run_for(1m, bundles, link([(0s, 100), (10s, 20)]))
  expect summary(after.worked_on).starts_with("a reduced, b reduced, a full, c full")
  expect summary(after.present) == "a reduced, b reduced, c full"
}

test "a rise in speed replaces a reduced version with the full one" {
  after = run_for(1m, [essential("a", 5000, 100)], link([(0s, 20), (20s, 200)]))
  expect summary(after.worked_on) == "a reduced, a full"
  expect summary(after.present) == "a full"
}

test "a bundle that can't be finished is abandoned for one that can" {
  after = run_for(1m, [optional("a", 4000), optional("b", 300)], link([(0s, 100), (10s, 20)]))
  expect summary(after.present) == "b full"
}

test "a dip in speed doesn't let optional material past an essential bundle" {
  speeds = [(0s, 100), (10s, 5), (25s, 100)]
  after = run_for(1m, [essential("a", 3500), optional("b", 100)], link(speeds))
  expect summary(after.worked_on) == "a full, b full"
  expect summary(after.present) == "a full, b full"
}

test "a version that can't be read gives way to the other" {
  broken = Bundle { ..essential("a", 1, 100), full: ["100", "missing"] }
  expect summary(run_for(1m, [broken], link([(0s, 100)])).worked_on) == "a reduced"
}

test "only a better edition is copied, and it replaces the one that's there" {
  there = edition("a", each(5, 6, 7), each(Version.all))
  after = run_for(1m, [essential("a", 100, 10)], Link { ..link([(0s, 100)]), present: [there] })
  is_good_enough = there.issued > edition("a", 6, :full).issued or there == edition("a", 6, :full)
  expect after.present == [if is_good_enough { there } else { edition("a", 6, :full) }]
  expect after.worked_on.is_empty() == is_good_enough
}

test "copying goes on from where it was after an outage, and optional material waits for it" {
  storage = Link { ..link([(0s, 100)]), outage: (20s, 40s) }
  after = run_for(1m, [essential("a", 3000), optional("b", 100)], storage)
  expect summary(after.worked_on) == "a full, b full"
  expect summary(after.present) == "a full, b full"
}

test "a version that keeps failing doesn't hold up its reduced version or other bundles" {
  storage = Link { ..link([(0s, 100)]), failing: [edition("a", 6, :full)] }
  after = run_for(1m, [essential("a", 100, 10), essential("b", 100), optional("c", 100)], storage)
  expect summary(after.present) == "a reduced, b full, c full"
}

test "a reduced version that keeps failing doesn't cost the full one its time" {
  storage = Link { ..link([(0s, 100)]), failing: [edition("a", 6, :reduced)] }
  after = run_for(1m, [essential("a", 5700, 10)], storage)
  expect summary(after.present) == "a full"
}

test "a reduced version that only failed in an outage still goes first" {
  storage = Link { ..link([(0s, 100)]), outage: (0s, 500ms * each(1..=16)) }
  after = run_for(1m, [essential("a", 1000, 10)], storage)
  expect summary(after.published) == "a reduced, a full"
}

test "a full version doesn't take the room that another essential bundle needs" {
  storage = Link { ..link([(0s, 1000)]), capacity: 1_000_000 }
  after = run_for(1m, [essential("a", 950, 100), essential("b", 2000, 100)], storage)
  expect summary(after.present) == "a reduced, b reduced"
}

test "the room that drafts take up counts as free" {
  var storage = Link { ..link([(0s, 100), (10s, 20), (20s, 1)]), capacity: 9_000_000 }
  var courier = courier_for(1m, [optional("a", 4000, 900), optional("b", 10)], edit storage)
  courier.copy_bundles(edit storage) catch :interrupted {}
  courier.measure_room(storage)
  expect summary(storage.present) == "b full" and storage.drafts.size == 2
  expect courier.room == 9_000_000 - 10_000 - 80  // That's b's file and its checksums.
}

test "the adviser is told of each change of plan, once" {
  (bundles, story) = each(
    ([optional("a", 4000, 200), optional("b", 300)], "downgrading to a (reduced)"),
    ([optional("a", 4000), optional("b", 300)], "setting a (full) aside for b (full)"),
  )
  _ = run_for(1m, bundles, link([(0s, 100), (10s, 20)]))
  text = Stdout.out.utf8_lossy().replace(" forecast for 2027-03-02", "")
  expect text.lines()
    .map(line => line.cut(':').0)
    .join("; ")
    .starts_with("copying a (full); {story}; delivered")
}

test "a draft that was set aside gives up its room" {
  storage = Link { ..link([(0s, 100), (10s, 20)]), capacity: 1_300_000, unusable_room: 1 << 40 }
  after = run_for(1m, [optional("a", 4000), optional("b", 500)], storage)
  expect summary(after.worked_on).starts_with("a full, b full")
  expect summary(after.present) == "b full"
}

test "an older forecast isn't removed for its room once the newer one has been taken out" {
  (older, newer) = (edition("z", 2, :full), edition("z", 6, :full))
  var storage = Link { ..link([(0s, 100)]), capacity: 50_000, present: [older, newer] }
  var courier = courier_for(1m, [essential("a", 100)], edit storage)
  storage.present = [older]
  courier.copy_bundles(edit storage)
  expect storage.present == [older]
}

// The bundle's one piece takes a sync, its publish four more, and the removal three.
test "a publish, a removal or a failure that's late leaves more time for the note" {
  steady = link([(0s, 100)])
  var storage = each(
    Link { ..steady, checking_time: 3s },
    Link { ..steady, present: [edition("a", 2, :full)], syncs: [(0s, 10ms), (75ms, 3s)] },
    Link { ..steady, outage: (0s, 1h), syncs: [(0s, 3s)] },
  )
  var courier = courier_for(1m, [essential("a", 1)], edit storage)
  courier.copy_bundles(edit storage) catch :interrupted {}
  expect courier.reserve.cutoff() - courier.reserve.safe_cutoff() > 15s
}

test "near the end, a probe follows each piece, in case its time has gone on a slower sync" {
  after = run_for(1m, [optional("a", 100_000)], link([(0s, 100)]))
  last = after.calls.filter(call => call.start > 58.5s)
  expect last.size >= 3
  for index in 1..last.size {
    expect min(last[index - 1].bytes, last[index].bytes) <= block_size
  }
}

type Speed = Int where 60 <= it <= 100
type FullSize = Int where 0 <= it <= 8000
type ReducedSize = Int where 0 <= it <= 900
data Sizes { full: FullSize, reduced: ReducedSize }

// Even at the lowest speed, the three reduced versions take only three quarters of the time.
test "however the speed wanders, essential bundles that fit arrive before any optional one starts" (
  speeds: [Speed; 6],
  sizes: [Sizes; 3],
  extra: Sizes,
) {
  var bundles = List.filled_by(3, i => essential("e{i}", sizes[i].full, sizes[i].reduced))
  bundles.push(optional("extra", extra.full, extra.reduced))
  var after = run_for(1m, bundles, link(List.filled_by(6, i => (10s * i, Int(speeds[i])))))

  // An upgrade that comes at the very end leaves this for after the note.
  var inventory = Inventory.new(bundles)
  inventory.update(after, after.present)
  while inventory.remove_next(edit after) is not none {}

  first_extra = after.worked_on.find_where(edition => edition.subject.place == "extra")
  for bundle in bundles[..3] {
    expect after.present.count(edition => edition.subject == bundle.subject()) == 1
    if first_extra is some(at) {
      expect after.present_at_start[at].any(edition => edition.subject == bundle.subject())
    }
  }
}
