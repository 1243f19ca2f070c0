// What a run sends and leaves, and that an older forecast never replaces a newer one.
import server/scenarios { CommandResult, remove_file, run_command, write_file }
import ../main {
  check, command, expect_delivered, expect_just, note, outgoing, outgoing_folders, run_briefly,
}
import ./two_bundles { both_in_full, k2_older, k2_reduced, lhotse, listing, sent, with_two_bundles }
import ./wind_folder {
  everest, everest_full, in_full, later_issue, summit, two_charts, unreadable, with_two_charts,
  write_list,
}

test "the bundles and the note are all that's left, and a second run copies nothing"
    with scenarios {
  with_two_bundles(() => {
    expect run_command(
      each("in out --within 1m", "in out --until 2027-03-01T14:50:00+05:45")
    ).exit_code == 0
    expect_delivered(both_in_full())

    again = run_command(command)
    expect again.exit_code == 0 and not again.stdout.contains("copying")
    expect_delivered(both_in_full())
  })
}

test "an empty list leaves what was delivered" with scenarios {
  with_two_charts(() => {
    expect run_briefly().exit_code == 0
    write_list("")
    expect run_briefly().exit_code == 0
    expect_just(in_full(two_charts))
    expect note().ends_with("Bundles here: 0 of 0. Nothing was omitted.\n")
  })
}

test "an older forecast doesn't replace a newer one, even a reduced one" with scenarios {
  with_two_bundles(() => {
    remove_file("in/wind/500.grib")
    expect run_command(command).exit_code == 0
    expect outgoing() == sent(k2_reduced).paths() + sent(lhotse).paths() + ["NOTE.txt"]
    expect note()
      .ends_with("ONLY\n- ESSENTIAL k2 forecast for 2027-03-02: its files couldn't be read.\n")

    write_file("in/wind/500.grib", "stale")
    write_file("in/bundles.json", listing.replace("T06:", "T05:"))
    expect run_command(command).exit_code == 0
    expect outgoing() == sent(k2_reduced).paths() + sent(lhotse).paths() + ["NOTE.txt"]
  })
}

test "if an essential bundle is omitted, yesterday's stays and the note warns of it"
    with scenarios {
  with_two_bundles(() => {
    remove_file("in/k2.txt")
    expect run_command(command).exit_code == 1
    expect outgoing() == ["{k2_older}/a", "{k2_older}/b"] + sent(lhotse).paths() + ["NOTE.txt"]
    expect note().contains("The one here is OLDER, issued 2027-02-28 06:00 UTC.")
  })
}

test "an older issue in the list isn't sent when the newer one can't be" with scenarios {
  with_two_charts(() => {
    write_list("{everest()}, {later_issue()}")
    expect run_briefly().exit_code == 1
    expect outgoing() == ["NOTE.txt"] and outgoing_folders().is_empty()
    expect note().ends_with("Bundles here: 0 of 1.\n\nOMITTED\n{unreadable}")
  })
}

test "a folder that the note calls older isn't read, so only a check finds its damage"
    with scenarios {
  with_two_charts(() => {
    expect run_briefly().exit_code == 0
    write_file("out/{everest_full}/summit.txt", summit.replace("115", "015"))
    write_list(later_issue())
    expect run_briefly().exit_code == 1 and outgoing_folders() == [everest_full]
    expect note().ends_with("The one here is OLDER, issued 2027-05-13 06:00 UTC.\n")
    expect check() == CommandResult {
      exit_code: 1,
      stdout: "{everest_full}: damaged: summit.txt.\n0 of 1 ok.\n",
    }
  })
}
