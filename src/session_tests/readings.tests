// When delivered folders are read, when a reading gives way, and what follows if one is damaged.
import system { FakeStdout }
import ../forecast { Edition, Version }
import ../link { Condition, Link, essential, optional, summary }
import ../manifest { Bundle }
import ../progress { Audience, StandardOutput }
import ../samples { edition }
import ../session { Brief, full, healthy, issued_at, run_minute, stalled, storage_at, with_folders }

with Stdout = FakeStdout.new(), Audience = StandardOutput.new(is_terminal: false)

// Each is a folder with checksums, and its size in kB.
fn holding(folders: [(Edition, Int, Condition)]) -> Link { with_folders(healthy(), folders) }

// z's older forecast takes up all but that many kB.
fn short_of_room(free: Int, condition: Condition = :sound) -> Link {
  storage = holding([(full("z", 2), 1000, :sound), (full("z"), 300, condition)])
  Link { ..storage, capacity: 1_300_000 + 1000 * free }
}

type Stored = (Version, Condition)

test "a damaged essential bundle is sent again after the missing one, and before the optional one" {
  bundles = [essential("a", 1000), essential("b", 4), optional("c", 500)]
  (outcome, after) = run_minute(bundles, holding([(full("a"), 1000, :changed)]))
  expect after.story() == "copy b full, read a full, copy a full, copy c full"
  expect outcome is :essentials_delivered
  expect after.note.ends_with("Bundles here: 3 of 3. Nothing was omitted.\n")
}

test "essential folders are read before removals and copying, and optional ones after what fits" {
  bundles = [
    essential("a", 50, 5),
    essential("b", 50),
    optional("c", 50),
    optional("d", 50),
    optional("e", 50),
    optional("f", 50),
    optional("g", 90_000),
  ]
  var storage = holding([
    (edition("a", 6, :reduced), 5, :sound),
    (full("b"), 50, :sound),
    (full("c"), 50, :changed),
    (full("d"), 50, :sound),
  ])
  storage.present += [full("f"), full("f", 2)]
  (_, after) = run_minute(bundles, storage)
  expect after.story()
    == "read a reduced, read b full, remove f full 2h, copy a full, remove a reduced, "
      + "copy e full, read c full, copy c full, read d full, copy g full"
}

test "if the folder that counts is damaged, the next one that counts is read" {
  (second, story) = each(
    (Condition.sound, "read a full 7h, read a full"),
    (Condition.changed, "read a full 7h, read a full, copy a full"),
  )
  storage = holding([(full("a", 7), 50, :changed), (full("a"), 50, second)])
  (outcome, after) = run_minute([essential("a", 50)], storage)
  expect outcome is :essentials_delivered and after.story() == story
}

test "a damaged full version goes for its reduced one, unless it was only unreadable" {
  (condition, left) =
    each((Condition.changed, "a reduced"), (Condition.unreadable, "a full, a reduced"))
  bundle = Bundle { ..essential("a", 50, 5), full: ["missing"] }
  (outcome, after) = run_minute([bundle], holding([(full("a"), 50, condition)]))
  expect outcome is :essentials_delivered and summary(after.present) == left
}

test "a removal waits for the reading of the folder that's kept, which comes last" {
  (condition, ending) = each((Condition.sound, ", remove z full 2h"), (Condition.changed, ""))
  storage = holding([
    (full("z", 2), 50, :sound),
    (full("z"), 50, condition),
    (full("b"), 50, :sound),
    (full("y"), 50, :sound),
  ])
  (_, after) = run_minute([optional("a", 50), optional("b", 50)], storage)
  expect after.story() == "copy a full, read b full, read z full{ending}"
}

// There's time to send and read everything.
test "on healthy storage no damage is left, and nothing is read while an essential bundle waits" (
  camps: [(Bool, Brief, Brief?, Stored?); 5],
) {
  var storage = healthy(), bundles = List<Bundle>(), missing = Set<Text>()
  for i, (is_essential, size, reduced, stored) in camps {
    bundles.push(Bundle { ..optional("p{i}", size, reduced), essential: is_essential })
    if stored is some((version, condition)) {
      storage.add_summed(
        edition("p{i}", 6, version),
        size,
        if condition is :hanging { :sound } else { condition },
      )
    } else if is_essential {
      missing.add("p{i}")
    }
  }

  (_, after) = run_minute(bundles, storage)
  expect Set.of(after.present) == Set.of(issued_at(6, bundles))
  expect after.summed.all((edition, _) => after.found.get(edition) == :sound)
  for (action, edition) in after.events {
    place: Text = edition.subject.place
    if action == "copy" { missing.swap_remove(place) }
    if action != "read" { continue }
    expect missing.is_empty()
    is_essential = bundles.any(bundle => bundle.essential and bundle.place == place)
    if is_essential and after.found.get(edition) != :sound { missing.add(place) }
  }
}

// The stall comes at each of the replacement's syncs in turn, and lasts until there's only time for
// the note. `run_minute` compares the note with what's there.
test "a damaged folder whose replacement was cut off is only reported if that went through" {
  folders: [(Edition, Int, Condition)] = [(full("a"), 100, :changed)]
  (_, plain) = run_minute([essential("a", 100)], holding(folders))
  step = each(0..4)
  from = plain.calls.filter(call => call.bytes == 0).last_items(6)[step].start
  (outcome, after) =
    run_minute([essential("a", 100)], with_folders(stalled(from + 1ms, 59s), folders))
  expect after.has_final_note() and (outcome is :essentials_delivered) == (step >= 2)
}

test "where a removal's room is wanted, the reading comes at once" {
  bundles = [each(essential("a", 200), optional("a", 200)), optional("b", 20)]
  (_, after) = run_minute(bundles, short_of_room(each(100, 0)))
  expect after.story() == "read z full, remove z full 2h, copy a full, copy b full"
}

test "the reading also comes at once if only a write shows that the room is wanted" {
  bundles = [each(essential("a", 200), optional("a", 200)), optional("b", 20)]
  (_, after) = run_minute(bundles, Link { ..short_of_room(100), unusable_room: 1 << 40 })
  expect after.story().starts_with("copy a full, read z full")
  expect summary(after.worked_on) == "a full, b full"
    and summary(after.published) == "a full, b full"
}

test "however badly its room is wanted, no folder goes for a damaged one, which is read once" {
  free = each(100, 0)
  storage = Link {
    ..short_of_room(free, each(:changed, :unreadable)),
    unusable_room: each(0, 1 << 40),
  }

  (outcome, after) = run_minute([essential("a", 200)], storage)
  expect after.present == storage.present and after.is_found_damaged(full("z"))
  expect if free == 0 { outcome is :not_started(_) } else { after.note.contains("not enough room") }
}

test "a reading for room that can't be finished leaves the time to a bundle that has room" {
  free = each(100, 0)
  storage = holding([(full("z", 2), 1000, :sound), (full("z"), 20_000, each(:sound, :hanging))])
  bundles = [essential("a", 200), optional("b", 20)]
  (outcome, after) = run_minute(bundles, Link { ..storage, capacity: 21_000_000 + 1000 * free })
  expect if free == 0 { outcome is :not_started(_) } else { summary(after.published) == "b full" }
}

test "a reading that can't be finished or never returns gives way, and its bundle is not checked" {
  older = full("a", 2)
  storage = holding([(older, 50, :sound), (full("a"), 20_000, each(:sound, :hanging))])
  (outcome, after) = run_minute([essential("a", 20_000), optional("b", 500)], storage)
  expect outcome is :essentials_delivered and after.present == [older, full("a"), full("b")]
  expect after.story().starts_with("read a full, copy b full") and not after.is_open
  expect after.note.ends_with("""
    Bundles here: 2 of 2. Nothing was omitted.

    NOT CHECKED
    - ESSENTIAL a forecast for 2027-03-02: not enough time.

    IGNORE THESE FOLDERS IF THEY ARE HERE
    - {older.folder_name()}: outdated.

    """)
}

test "a reading that gives way costs the other work two seconds at most" {
  storage = holding([(full("a"), each(6000, 20_000), :sound), (full("b"), 500, :changed)])
  (_, after) = run_minute([essential("a", 1), essential("b", 500), optional("c", 4200)], storage)
  expect summary(after.published) == "b full, c full"
}

test "a reading that only just fits is finished, even with slow lookups" {
  (speed, looking_time, size) = each((100, 0s, 5300), (2000, 100ms, 80_000))
  storage =
    with_folders(Link { ..storage_at([(0s, speed)]), looking_time }, [(full("a"), size, :sound)])
  (_, after) = run_minute([essential("a", size), optional("b", 1)], storage)
  expect after.story() == "read a full, copy b full" and after.found.has(full("a"))
}

test "a reading that has given way goes on from there when the speed rises" {
  storage = with_folders(storage_at([(0s, 100), (30s, 5000)]), [(full("a"), 20_000, :changed)])
  (_, after) = run_minute([essential("a", 20_000), optional("b", 500)], storage)
  expect after.story() == "read a full, copy b full, read a full, copy a full"
  expect after.note.ends_with("Nothing was omitted.\n")
}

test "a stall or an outage in a reading doesn't make it give way, or damage its folder" {
  (from, length) = (500ms * each(0..20), each(3s, 12s, 30s))
  link = each(stalled(from, from + length), Link { ..healthy(), outage: (from, from + length) })
  storage = with_folders(link, [(full("a"), 1000, :sound)])
  (_, after) = run_minute([essential("a", 1000), optional("b", 90_000)], storage)
  expect after.story() == "read a full, copy b full" and after.found.has(full("a"))
}

test "a stall in the copying doesn't let an optional folder's reading take a bundle's time" {
  from = 250ms * each(0..30)
  storage = with_folders(stalled(from, from + each(4s, 12s)), [(full("a"), 3500, :sound)])
  (_, after) = run_minute([optional("a", 3500), optional("b", 500), optional("c", 3000)], storage)
  expect summary(after.published) == "b full, c full"
}
