// A sound delivery outlasts any change in its source folders. One that's sent again gets what they
// hold then.
import server/scenarios { main_host, read_file, remove_file, write_file }
import ../main {
  Sent, expect_delivered, expect_just, expect_nothing_is_copied, note, outgoing, outgoing_folders,
  run_briefly,
}
import ./wind_folder {
  charts, clear_wind, everest, everest_full, in_full, later_issue, reduced_only, two_charts,
  wind_files, with_forty_charts, with_two_charts, with_wind_folder, write_list,
}

const all_here = "Bundles here: 1 of 1. Nothing was omitted.\n"

fn contents_of(folder: Str) -> List<(Text, Text?)> {
  outgoing().filter(path => path.starts_with(folder)).map(path => (path, read_file("out/{path}")))
}

// What a source folder has under one name.
type Holding = nothing | chart | other_chart | forbidden | subfolder

fn fill_wind(holdings: [Holding]) {
  clear_wind()
  for index, holding in holdings {
    path = "in/wind/{"x".repeat(index + 1)}"
    match holding {
      :nothing => {}
      :subfolder => write_file("{path}/deep", "deep")
      else => write_file(path, holding.name)
    }

    if holding is :forbidden { main_host().edit_disk(disk => disk.denied.push(path)) }
  }
}

test "a delivered bundle stays whole when its source folder is cleared" with scenarios {
  with_wind_folder(() => {
    expect run_briefly().exit_code == 0
    before = outgoing()
    for name in wind_files[1..each(2, 3)] { remove_file("in/{name}") }
    expect_nothing_is_copied()
    expect outgoing() == before and note().ends_with("1 of 1. Nothing was omitted.\n")
  })
}

test "delivered charts stay when their source folder is cleared but for one file, or refilled"
    with scenarios {
  with_forty_charts(() => {
    expect run_briefly().exit_code == 0
    delivered = contents_of(everest_full)
    for name in charts("chart") { remove_file("in/{name}") }
    write_file("in/wind/Thumbs.db", "")
    expect_nothing_is_copied()
    expect contents_of(everest_full) == delivered and note().ends_with(all_here)

    remove_file("in/wind/Thumbs.db")
    for name in charts("next") { write_file("in/{name}", name) }
    forecast = everest(reduced: "null")
    write_list("{forecast}, {forecast.replace("05-14", "05-15")}")
    expect run_briefly().exit_code == 0 and contents_of(everest_full) == delivered
    next_day = everest_full.replace("05-14", "05-15")
    for name in charts("next") { expect read_file("out/{next_day}/{name}") == name }
  })
}

test "whatever its source folder comes to hold, a sound delivery counts and is left as it is" (
  first: [Holding; 4],
  later: [Holding; 4],
  has_reduced: Bool,
  is_essential: Bool,
  has_stray: Bool,
) with scenarios {
  with_wind_folder(() => {
    forecast = everest(reduced: if has_reduced { `["summit.txt"]` } else { "null" })
    write_list(forecast.replace("true", "{is_essential}"))
    fill_wind(first.map(it => if it is :forbidden { Holding.chart } else { it }))
    write_file("in/wind/first", "first")
    expect run_briefly().exit_code == 0
    if has_stray { write_file("out/{everest_full}/wind/.DS_Store", "stray") }
    delivered = contents_of(everest_full)

    fill_wind(later)
    expect_nothing_is_copied()
    expect outgoing_folders() == [everest_full] and contents_of(everest_full) == delivered
    expect note().ends_with(all_here)
  })
}

test "an older issue in the list isn't judged by the next model run's files" with scenarios {
  with_wind_folder(() => {
    expect run_briefly().exit_code == 0
    remove_file("in/wind/300hpa.grib")
    write_file("in/wind/12z.grib", "newer")
    newer = everest(`["missing.txt", "wind/"]`, "null").replace("T06:", "T12:")
    write_list("{everest()}, {newer}")
    is_whole = each(true, false)
    if not is_whole { remove_file("out/{everest_full}/wind/300hpa.grib") }

    expect run_briefly().exit_code == 1 and outgoing_folders() == [everest_full]
    expect note().contains("The one here is OLDER, issued 2027-05-13 06:00 UTC.") == is_whole
    expect note().contains("{everest_full}: incomplete.") != is_whole
  })
}

test "a new file in a listed folder needs a later issue time, and the screen says so"
    with scenarios {
  with_forty_charts(() => {
    expect not run_briefly().stdout.contains("later issue time")
    write_file("in/wind/late.grib", "late")
    result = run_briefly()
    expect result.exit_code == 0 and not result.stdout.contains("copying")
    expect result.stdout.lines().any(line => {
      line.contains("wind/late.grib") and line.contains("a later issue time")
    })

    names = ["summit.txt"] + charts("chart")
    expect_delivered(in_full(names))

    write_list(everest(reduced: "null").replace("T06:", "T12:"))
    later = everest_full.replace("T06", "T12")
    for _ in 0..2 {
      again = run_briefly()
      expect again.exit_code == 0 and not again.stdout.contains("later issue time")
      expect_just([Sent { folder: later, names: names + ["wind/late.grib"] }])
      remove_file("out/{later}/wind/chart07.grib")
    }
  })
}

test "the screen names only the first new file, and none once a later issue is listed"
    with scenarios {
  with_two_charts(() => {
    expect run_briefly().exit_code == 0
    for name in ["z", "c"] { write_file("in/wind/{name}.grib", "late") }
    result = run_briefly()
    expect result.exit_code == 0
    expect result.stdout.lines().filter(line => line.contains(".grib")).join("\n")
      == "everest forecast for 2027-05-14 (full) was delivered without wind/c.grib: "
        + "new files need a later issue time"

    write_list("{everest()}, {later_issue()}")
    again = run_briefly()
    expect again.exit_code == 1 and not again.stdout.contains("delivered without")
    expect_just(in_full(two_charts))
  })
}

test "a bundle with no checksums is sent again if its listed folder has gained a file"
    with scenarios {
  with_wind_folder(() => {
    write_list(everest(reduced: each(`["summit.txt"]`, "null")))
    expect run_briefly().exit_code == 0
    remove_file("out/{everest_full}/SHA256SUMS.txt")
    write_file("in/wind/late.grib", "late")
    expect run_briefly().exit_code == 0
    expect_delivered(in_full(wind_files + ["wind/late.grib"]))
  })
}

test "a later run's upgrade has what the listed folder holds then" with scenarios {
  with_two_charts(() => {
    clear_wind()
    main_host().edit_disk(disk => disk.folders.retain((path, _) => path != "in/wind"))
    expect run_briefly().exit_code == 0
    expect_just(reduced_only())

    write_file("in/wind/c.grib", "ghi")
    expect run_briefly().exit_code == 0
    expect_delivered(in_full(["summit.txt", "wind/c.grib"]))
  })
}

test "a damaged version's replacement has what the listed folder holds then" with scenarios {
  with_two_charts(() => {
    expect run_briefly().exit_code == 0
    write_file("out/{everest_full}/wind/a.grib", "abX")
    clear_wind()
    write_file("in/wind/c.grib", "ghi")
    expect run_briefly().exit_code == 0
    expect_delivered(in_full(["summit.txt", "wind/c.grib"]))
  })
}
