// Which files an entry that ends in a slash stands for.
import server/scenarios { main_host, power_loss, read_file, run_command, write_file }
import ../main {
  check, command, expect_delivered, expect_just, expect_nothing_is_copied, has_folder, note,
  outgoing, outgoing_folders, run_briefly,
}
import ./wind_folder {
  everest, everest_full, in_full, reduced_only, summit, unreadable, wind_files, with_wind_folder,
  write_list,
}

const wind_checksums = """
  # files: 3
  61f78ef4dd6a9adb773aeb202ecc0b222e3f824a29ad1c6a735acb07482685b3  summit.txt
  ba7816bf8f01cfea414140de5dae2223b00361a396177a9cb410ff61f20015ad  wind/300hpa.grib
  e3b0c44298fc1c149afbf4c8996fb92427ae41e4649b934ca495991b7852b855  wind/upper/200hpa.grib

  """

test "a listed folder's files are each sent once, and a second run copies nothing" with scenarios {
  with_wind_folder(() => {
    if each(false, true) {
      write_list(everest(`["wind/upper/", "wind/", "wind/300hpa.grib", "summit.txt"]`))
    }

    expect run_briefly().exit_code == 0
    expect_delivered(in_full())
    expect read_file("out/{everest_full}/SHA256SUMS.txt") == wind_checksums
    expect not has_folder("{everest_full}/wind/spare")

    expect_nothing_is_copied()
    expect_delivered(in_full())
  })
}

test "what's hidden in a listed folder is sent if it's named" with scenarios {
  with_wind_folder(() => {
    (entry, name) =
      each(("wind/.DS_Store", "wind/.DS_Store"), ("wind/.cache/", "wind/.cache/index"))
    write_list(everest("[\"summit.txt\", \"wind/\", \"{entry}\"]"))
    expect run_briefly().exit_code == 0
    expect_delivered(in_full(wind_files + [name]))
    expect read_file("out/{everest_full}/SHA256SUMS.txt")?.starts_with("# files: 4\n") == true
  })
}

test "a listed folder that has nothing to send costs its version" with scenarios {
  with_wind_folder(() => {
    write_list(everest(`["summit.txt", "snow/"]`, `["wind/upper/"]`))
    match each(0..4) {
      0 => {}
      1 => main_host().edit_disk(disk => disk.folders["in/snow"] = true)
      2 => write_file("in/snow/.DS_Store", "stray")
      else => write_file("in/snow", "a file")
    }

    expect run_briefly().exit_code == 0
    expect_just(reduced_only("wind/upper/200hpa.grib"))
    expect note().ends_with("1 of 1. Nothing was omitted.\n\nREDUCED VERSION ONLY\n{unreadable}")
  })
}

test "an entry with no slash at its end is a file's name" with scenarios {
  with_wind_folder(() => {
    write_list(everest(`["wind"]`, "null"))
    expect run_briefly().exit_code == 1
    expect outgoing() == ["NOTE.txt"] and outgoing_folders().is_empty()
    expect note().ends_with("Bundles here: 0 of 1.\n\nOMITTED\n{unreadable}")
  })
}

test "names that differ only in case are all sent, unless the storage can't tell them apart"
    with scenarios {
  with_wind_folder(() => {
    twin = each("wind/300HPA.grib", "wind/UPPER", "wind/Upper/200hpa.grib")
    write_file("in/{twin}", "twin")
    ignores_case = each(false, true)
    main_host().edit_disk(disk => disk.ignores_case = ignores_case)
    expect run_briefly().exit_code == 0
    if not ignores_case { return expect_delivered(in_full(wind_files + [twin])) }

    expect_just(reduced_only())
    expect note().ends_with("2027-05-14: the storage refused a name.\n")
  })
}

test "a listed folder arrives whole or not at all, through kills, power cuts and disk errors"
    with scenarios {
  set_time_limit(120s)
  with_wind_folder(() => {
    _ = simulate(() => run_command(command))
    power_loss()
    if has_folder(everest_full) {
      expect read_file("out/{everest_full}/SHA256SUMS.txt") == wind_checksums
      expect check().exit_code == 0
    }

    expect run_command(command).exit_code == 0
    power_loss()
    expect_delivered(in_full())
  })
}
