// The rules hold through kills, power cuts, failed calls, a full disk and two runs at once.
import tasks
import server/scenarios {
  becomes_true, main_host, power_loss, run_command, set_disk_fault, start_command, write_file,
}
import ../main { command, expect_delivered, has_folder, ignore, note, outgoing }
import ./two_bundles { both_in_full, expect_rules_hold, k2_full, k2_reduced, with_two_bundles }

test "the rules hold through kills, power cuts and disk errors, and the next run finishes"
    with scenarios {
  set_time_limit(120s)
  with_two_bundles(() => {
    result = simulate(() => run_command(command))
    expect_rules_hold()
    power_loss()
    expect_rules_hold()
    if result.exit_code == 0 { expect has_folder(k2_full) or has_folder(k2_reduced) }

    expect run_command(command).exit_code == 0
    power_loss()
    expect_delivered(both_in_full())
  })
}

test "one failed call on the storage, wherever it comes, costs nothing" with scenarios {
  with_two_bundles(() => {
    changes = each(0..90)
    main_host().edit_disk(disk => disk.failing_changes = [changes])
    expect run_command(command).exit_code == 0

    // The last one is past the end of the run, so no call was left out.
    if changes == 89 {
      expect main_host().edit_disk(disk => disk.failing_changes.size) == 1
    }

    main_host().edit_disk(disk => disk.failing_changes.clear())
    power_loss()
    expect_delivered(both_in_full())
  })
}

test "however little room there is, a run that starts leaves its final note" with scenarios {
  with_two_bundles(() => {
    room = 100 * each(0..12) + each(0, 9000)
    main_host().edit_disk(disk => disk.free_bytes = room)
    result = run_command(command)
    expect_rules_hold()
    expect not outgoing().any(path => path.starts_with("."))
    if result.exit_code == 2 {
      expect room < 1000 and result.stderr.contains("nothing was copied")
    } else {
      expect note().contains("Bundles here")
      expect has_folder(k2_full) or note().contains("k2 forecast for 2027-03-02: not enough room.")
    }
  })
}

test "an essential bundle gets the room of an earlier run's unfinished copy" with scenarios {
  with_two_bundles(() => {
    write_file("out/.unfinished-0123abcd/clouds/tile", List.filled(20_000, u8(0)))
    room = each(0, 500, 5000)
    main_host().edit_disk(disk => disk.free_bytes = room)
    expect run_command(command).exit_code == 0
    expect_delivered(both_in_full())
  })
}

test "of two runs at once, one may be turned away, and the other finishes" with scenarios {
  with_two_bundles(() => {
    results = simulate(only: [], () => tasks.map_index(2, _ => run_command(command)))
    expect results.any(result => result.exit_code == 0)
    for result in results {
      expect result.exit_code == 0 or result.stderr.contains("another run is using")
    }

    expect_delivered(both_in_full())
  })
}

// The later run takes the earlier one's work folder for a leftover, so the earlier may not finish.
test "where the storage has no locks, two runs at once still keep the rules" with scenarios {
  with_two_bundles(() => {
    main_host().edit_disk(disk => disk.has_flock = false)
    set_disk_fault(:slow(100ms))
    first = start_command(command)
    _ = tasks.sleep(100ms * each(0..30))
    second = start_command(command)
    expect becomes_true(61s, () => {
      expect_rules_hold()
      first.exit_code() is not none and second.exit_code() is not none
    })

    expect first.exit_code() == 0 or second.exit_code() == 0
    power_loss()

    // If the other run delivers the full version first, this one only sees it as it makes its note.
    was_beaten = (first.stdout() + second.stdout()).contains("abandoning k2")
    is_named = was_beaten and note().contains(ignore)
    expect_delivered(
      both_in_full(),
      if is_named { "\n{ignore}- {k2_reduced}: outdated.\n" } else { "" },
    )
  })
}
