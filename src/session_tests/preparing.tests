// Optional bundles' source files wait for the essential versions.
import system { FakeStdout }
import ../link { Link, essential, optional, summary }
import ../progress { Audience, StandardOutput }
import ../session { Brief, Kilobytes, full, healthy, run_minute, stalled }

with Stdout = FakeStdout.new(), Audience = StandardOutput.new(is_terminal: false)

type LookingTime = Int where 0 <= it <= 30_000  // in ms

// The optional bundles' lines in the first note take 3 ms.
test "however long optional bundles' files take to look at, essential versions wait a second at most" (
  camps: [(Kilobytes, Brief?); 2],
  looks: [LookingTime?; 4],
) {
  essentials = List.filled_by(2, i => essential("e{i}", camps[i].0 / 2, camps[i].1))
  extras = List.filled_by(4, i => optional("p{i}", 2000 + i))
  (_, plain) = run_minute(essentials, healthy())

  var storage = healthy()
  for i, extra in extras {
    storage.slow_sources[extra.edition(:full)] = looks[i].map(time => 1ms * time) else forever
  }

  (outcome, after) = run_minute(essentials + extras, storage)
  expect outcome is :essentials_delivered and after.has_final_note() and not after.is_open
  for edition, time in plain.published_at {
    expect after.published_at.get(edition) is some(later) and later <= time + 1s
  }
}

test "an optional bundle that's slow to look at goes in its turn, and one that hangs gives way" {
  (time, delivered) = each((5s, "a full, b full, c full"), (forever, "a full, c full"))
  storage = Link { ..healthy(), slow_sources: Map.of_pairs([(full("b"), time)]) }
  (_, after) = run_minute([essential("a", 100), optional("b", 200), optional("c", 3000)], storage)
  expect summary(after.published) == delivered and after.has_final_note()
}

test "a stall doesn't let a look at optional files take an essential full version's time" {
  from = 1s + 250ms * each(0..30)
  storage = Link { ..stalled(from, from + 8s), slow_sources: Map.of_pairs([(full("b"), forever)]) }
  (_, after) = run_minute([essential("a", 4350, 4), optional("b", 200)], storage)
  expect summary(after.published) == "a reduced, a full"
}

test "a look that has given way is made again when there's nothing else to do" {
  storage = Link { ..healthy(), slow_sources: Map.of_pairs([(full("b"), 25s)]) }
  (_, after) = run_minute([optional("b", 200), optional("c", 300)], storage)
  expect summary(after.published) == "c full, b full"
}
