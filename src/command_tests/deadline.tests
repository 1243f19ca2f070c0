// Neither slow storage, a source that hangs nor unread output holds a run past its deadline.
import tasks
import server/scenarios {
  CommandResult, becomes_true, move_clock, power_loss, run_command, set_disk_fault, start_command,
  write_file,
}
import ../main {
  command, expect_delivered, has_folder, note, outgoing, outgoing_folders, run_briefly,
}
import ./two_bundles { both_in_full, expect_rules_hold, with_two_bundles }
import ./wind_folder { clouds, clouds_full, everest, everest_full, with_wind_folder, write_list }

test "the deadline is the one that was given, whichever way, even if the date is then set"
    with scenarios {
  with_two_bundles(() => {
    set_disk_fault(:stalled("out"))
    deadline = each("--within 90s", "--until {Clock.now() + 90s}")
    process = start_command("in out {deadline}")
    expect process.wait_for_exit(10s) is none
    move_clock(each(1h, -1h))
    expect process.wait_for_exit(79.5s) is none
    expect process.wait_for_exit(1s) == 2
    set_disk_fault(:ok)
  })
}

test "storage that hangs doesn't hold the program past its deadline" with scenarios {
  with_two_bundles(() => {
    set_disk_fault(:stalled("out"))
    started = Clock.monotonic()
    expect run_command(command) == CommandResult {
      exit_code: 2,
      stderr: "copy-before: nothing was copied: the storage didn't answer in time\n",
    }

    expect Clock.monotonic() - started < 61s
    set_disk_fault(:ok)
  })
}

test "if the storage hangs midway, the run ends on time and the provisional note stays"
    with scenarios {
  with_two_bundles(() => {
    started = Clock.monotonic()
    set_disk_fault(:slow(100ms))
    process = start_command(command)
    expect becomes_true(1m, () => process.stdout().contains("copying k2"))
    set_disk_fault(:stalled("out"))
    expect process.wait_for_exit(2m) == 3
    expect Clock.monotonic() - started < 61s

    set_disk_fault(:ok)
    expect_rules_hold()
    expect note().contains("Copying did not finish.")
  })
}

test "after a long stall the copying goes on, and the rules hold throughout" with scenarios {
  with_two_bundles(() => {
    set_disk_fault(:slow(100ms))
    process = start_command(command)
    expect becomes_true(1m, () => process.stdout().contains("copying k2"))
    _ = tasks.sleep(100ms * each(0..20))
    set_disk_fault(:stalled("out"))
    _ = tasks.sleep(30s)

    set_disk_fault(:slow(100ms))
    expect becomes_true(10s, () => {
      expect_rules_hold()
      process.stdout().contains("Bundles here")
    })

    expect process.wait_for_exit(10s) == 0
    power_loss()
    expect_delivered(both_in_full())
  })
}

test "with slow syncs, whatever the deadline, the run keeps it and the rules hold" with scenarios {
  with_two_bundles(() => {
    set_disk_fault(:slow(500ms))
    seconds = 2 * each(1..=12)
    started = Clock.monotonic()
    result = run_command("in out --within {seconds}s")
    expect Clock.monotonic() - started < 1s * seconds + 600ms  // The fake can't abandon a sync.
    expect_rules_hold()
    if seconds >= 8 { expect note().contains("Bundles here") }
    if seconds >= 16 { expect result.exit_code == 0 }
  })
}

test "a source folder that hangs doesn't hold the program past its deadline" with scenarios {
  with_two_bundles(() => {
    set_disk_fault(:stalled("in"))
    expect start_command(command).wait_for_exit(61s) == 2
    set_disk_fault(:ok)
  })
}

test "a listed folder that hangs doesn't hold the program past its deadline" with scenarios {
  with_wind_folder(() => {
    set_disk_fault(:stalled("in/wind/upper"))
    expect start_command(command).wait_for_exit(61s) == 2
    set_disk_fault(:ok)
    expect outgoing().is_empty()
  })
}

test "an optional folder that hangs costs neither the forecast nor the note" with scenarios {
  with_wind_folder(() => {
    write_file("in/tiles/0", "tile")
    write_list("{everest(`["summit.txt"]`, "null")}, {clouds(`["tiles/"]`)}")
    set_disk_fault(:stalled(each("in/tiles", "in/tiles/0")))
    process = start_command("in out --within 5s")
    expect becomes_true(1.2s, () => has_folder(everest_full))
    expect process.wait_for_exit(3.8s) == 0
    set_disk_fault(:ok)
    expect note()
      .ends_with("1 of 2.\n\nOMITTED\n- everest clouds for 2027-05-14: not enough time.\n")
  })
}

test "an optional folder with no checksums is only judged once its source has been listed"
    with scenarios {
  with_wind_folder(() => {
    older = clouds_full.replace("T06", "T00")
    for path in ["in/tiles/0", "out/{clouds_full}/tiles/0", "out/{older}/a"] {
      write_file(path, "old")
    }

    is_whole = each(true, false)
    if not is_whole { write_file("in/tiles/1", "new") }
    write_list("{everest()}, {clouds(`["tiles/"]`)}")
    set_disk_fault(:stalled("in/tiles"))
    process = start_command(command)
    _ = tasks.sleep(5s)
    expect outgoing_folders().filter(name => not name.starts_with("."))
      == [older, clouds_full, everest_full]

    set_disk_fault(:ok)
    expect process.wait_for_exit(5s) == 0 and outgoing_folders() == [clouds_full, everest_full]
    expect process.stdout().contains("copying everest clouds") != is_whole
    expect note().ends_with("Bundles here: 2 of 2. Nothing was omitted.\n")
  })
}

test "a sound optional delivery counts even if its source folder hangs" with scenarios {
  with_wind_folder(() => {
    write_file("in/tiles/0", "tile")
    write_list("{everest()}, {clouds(`["tiles/"]`)}")
    expect run_briefly().exit_code == 0
    set_disk_fault(:stalled("in/tiles"))
    expect start_command(command).wait_for_exit(3s) == 0
    set_disk_fault(:ok)
    expect note().ends_with("Bundles here: 2 of 2. Nothing was omitted.\n")
  })
}

test "the copying goes on if nobody is reading the progress" with scenarios {
  with_two_bundles(() => {
    process = start_command(command)
    process.close_output()
    expect process.wait_for_exit(1m) == 0
    expect_delivered(both_in_full())
  })
}
