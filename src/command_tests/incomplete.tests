// An incomplete folder counts as no bundle, and costs the climbers no whole one.
import server/scenarios { main_host, power_loss, read_file, remove_file, run_command, write_file }
import ../forecast { Version }
import ../main {
  Sent, command, expect_delivered, expect_just, has_folder, ignore, note, outgoing,
  outgoing_folders, run_briefly, with_files,
}
import ../samples { edition }
import ./two_bundles {
  both_in_full, grib, k2_full, k2_later, k2_older, k2_reduced, lhotse, sent, with_two_bundles,
}
import ./wind_folder {
  everest, everest_full, everest_reduced, in_full, reduced_only, summit, two_charts, unreadable,
  with_two_charts, with_wind_folder, write_list,
}

type Hour = Int where 4 <= it <= 7

fn make_folder(name: Str) {
  main_host().edit_disk(disk => disk.folders["out/{name}"] = true)
}

// What a sender has left of one folder. Its subfolder is always left.
data Remains { hour: Hour, version: Version, has_text: Bool, has_wind: Bool, has_other: Bool }

fn Remains.files(self) -> List<Text> {
  names: [(Text, Bool)] = [
    ("k2.txt", @has_text),
    ("wind/500.grib", @has_wind),
    ("wind/other", @has_other),
  ]
  names.filter_map(((name, is_there)) => if is_there { name } else { none })
}

// For k2 the list gives the full version at 5 o'clock, and both at 6. It has nothing for makalu.
const longer_listing = """
  \{"bundles": [
    \{"place": "k2", "day": "2027-03-02", "issued": "2027-03-01T05:00:00Z", "full": ["wind/500.grib"]},
    \{"place": "k2", "day": "2027-03-02", "issued": "2027-03-01T06:00:00Z", "essential": true,
     "full": ["k2.txt", "wind/500.grib"], "reduced": ["k2.txt"]}
  ]}
  """

fn Remains.is_whole(self, place: Str) -> Bool {
  match (place, @hour, @version) {
    ("k2", 5, :full) => @has_wind
    ("k2", 6, :full) => @has_text and @has_wind
    ("k2", 6, :reduced) => @has_text
    else => @has_text or @has_wind or @has_other
  }
}

// Returns the folders that should be left of one place, once `to_send` has had its chance to go.
fn due_to_stay(place: Str, before: [Remains], to_send: Remains?) -> List<Remains> {
  whole = before.filter(it => it.is_whole(place))
  var best = whole.max_by(it => (it.hour, it.version is :full))
  if to_send is some(new)
      and whole.all(it => (it.hour, it.version is :full) < (new.hour, new.version is :full)) {
    best = new
  }

  kept = best else return copy before
  [kept] + before.filter(it => it.hour > kept.hour)
}

fn Remains.name(self, place: Str) -> Text { edition(place, @hour, @version).folder_name() }

// Only k2's older forecast is whole to begin with, so it has to stay until one of today's is.
fn expect_no_harm_from_incomplete() {
  has_reduced = read_file("out/{k2_reduced}/k2.txt") == "calm"
  has_full = read_file("out/{k2_full}/k2.txt") == "calm"
  if has_full { expect read_file("out/{k2_full}/wind/500.grib") == grib() }
  if not has_reduced and not has_full {
    expect read_file("out/{k2_older}/a") == "storm" and read_file("out/{k2_older}/b") == "snow"
    if note().contains("Bundles here") { expect note().contains("OMITTED\n- ESSENTIAL k2") }
  }

  if note().contains("Bundles here") and not note().contains("- lhotse") {
    expect read_file("out/{lhotse}/sat.png") == "clouds"
  }
}

test "bundles are sent again if their files have been deleted and their folders left"
    with scenarios {
  with_two_bundles(() => {
    expect run_command(command).exit_code == 0
    for path in each(outgoing(), ["{k2_full}/k2.txt"]) { remove_file("out/{path}") }
    expect outgoing_folders() == [k2_full, lhotse] and has_folder("{k2_full}/wind")

    expect run_command("in out --within 10s").exit_code == 0
    expect_delivered(both_in_full())
    expect outgoing_folders() == [k2_full, lhotse]
  })
}

test "a folder with a later issue time only replaces a forecast if it holds a file" with scenarios {
  with_two_bundles(() => {
    expect run_command(command).exit_code == 0
    before = outgoing()
    make_folder(k2_later)
    result = run_command("in out --within 10s")
    expect result.exit_code == 0 and not result.stdout.contains("copying")
    expect outgoing() == before and has_folder(k2_later)
    expect note().ends_with("2 of 2. Nothing was omitted.\n\n{ignore}- {k2_later}: incomplete.\n")

    name = each("x", "deep/down/x")
    write_file("out/{k2_later}/{name}", "")
    expect run_command(command).exit_code == 0
    expect outgoing() == ["{k2_later}/{name}"] + sent(lhotse).paths() + ["NOTE.txt"]
  })
}

test "an empty full version goes, and the whole reduced one stays" with scenarios {
  with_two_bundles(() => {
    write_file("out/{k2_reduced}/k2.txt", "calm")
    make_folder(k2_full)
    remove_file("in/wind/500.grib")
    expect run_command("in out --within 10s").exit_code == 0
    expect outgoing() == ["{k2_reduced}/k2.txt"] + sent(lhotse).paths() + ["NOTE.txt"]
    expect outgoing_folders() == [k2_reduced, lhotse]
    expect note()
      .ends_with("ONLY\n- ESSENTIAL k2 forecast for 2027-03-02: its files couldn't be read.\n")
  })
}

test "an incomplete folder that can't be replaced is left, and its bundle is omitted"
    with scenarios {
  with_two_bundles(() => {
    expect run_command(command).exit_code == 0
    for path in ["out/{k2_full}/k2.txt", "in/k2.txt"] { remove_file(path) }
    before = outgoing()
    expect run_command("in out --within 10s").exit_code == 1
    expect outgoing() == before and read_file("out/{k2_full}/wind/500.grib") == grib()
    expect note().ends_with("""
      Bundles here: 1 of 2.

      OMITTED
      - ESSENTIAL k2 forecast for 2027-03-02: its files couldn't be read.

      {ignore}- {k2_full}: incomplete.

      """)
  })
}

test "a folder that can't be looked into counts as no bundle, and doesn't stop the run"
    with scenarios {
  with_two_bundles(() => {
    write_file("out/{k2_later}/x", "")
    main_host().edit_disk(disk => disk.denied = ["out/{k2_later}"])
    expect run_command(command).exit_code == 0
    expect outgoing_folders() == [k2_full, k2_later, lhotse] and note().contains("2 of 2")
  })
}

test "a version is sent again if the list gives it one more file or folder" with scenarios {
  with_two_charts(() => {
    expect run_briefly().exit_code == 0
    (entry, name) = each(("snow.txt", "snow.txt"), ("snow/", "snow/c.grib"))
    write_file("in/{name}", "snow")
    write_list(everest("[\"summit.txt\", \"wind/\", \"{entry}\"]"))
    result = run_briefly()
    expect result.exit_code == 0 and not result.stdout.contains("damaged")
    expect_delivered(in_full(two_charts + [name]))
    expect read_file("out/{everest_full}/SHA256SUMS.txt")?.starts_with("# files: 4\n") == true
  })
}

test "a full version goes for its reduced one if the list names a file that's nowhere"
    with scenarios {
  with_two_charts(() => {
    expect run_briefly().exit_code == 0
    write_list(everest(`["summit.txt", "wind/", "snow.txt"]`))
    expect run_briefly().exit_code == 0
    expect_just(reduced_only())
    expect note().ends_with("REDUCED VERSION ONLY\n{unreadable}")
  })
}

test "a bundle is sent again if it has lost one of a listed folder's files" with scenarios {
  with_wind_folder(() => {
    expect run_briefly().exit_code == 0
    remove_file("out/{everest_full}/wind/300hpa.grib")
    if each(false, true) { remove_file("out/{everest_full}/SHA256SUMS.txt") }
    expect run_briefly().exit_code == 0
    expect_delivered(in_full())
  })
}

test "a full version that can't be sent again only goes for its reduced one if it has lost a file"
    with scenarios {
  with_wind_folder(() => {
    expect run_briefly().exit_code == 0
    write_file("in/wind/late.grib", "late")
    main_host().edit_disk(disk => disk.denied = ["in/wind/late.grib"])
    lost = each("", "summit.txt", "wind/300hpa.grib")
    if lost != "" { remove_file("out/{everest_full}/{lost}") }

    for _ in 0..2 {
      expect run_briefly().exit_code == 0
      if lost != "" { expect_just(reduced_only()) } else { expect_delivered(in_full()) }
    }

    // It still goes for a newer forecast.
    write_list(everest().replace("T06:", "T12:"))
    expect run_briefly().exit_code == 0
    expect_just([Sent { folder: everest_reduced.replace("T06", "T12"), names: ["summit.txt"] }])
  })
}

test "whatever is left in the folders, only whole ones count, and the best whole one stays" (
  drawn: [[Remains?; 3]; 2],
  readable: Version?,
  supports_swaps: Bool,
) with scenarios {
  files: [(Str, [u8])] = [("in/bundles.json", longer_listing), ("out/NOTE.txt", "")]
  with_files(files, () => {
    main_host().edit_disk(disk => disk.supports_swaps = supports_swaps)
    to_send = readable.map(version => {
      Remains { hour: 6, version, has_text: true, has_wind: version is :full, has_other: false }
    })

    for name in to_send?.files() else [] { write_file("in/{name}", "new") }

    var folders = List<Text>(), paths: List<Text> = ["NOTE.txt"], has_todays = false
    for index, place in ["k2", "makalu"] {
      before = Map.of(drawn[index].filter_map(it => it), it => (it.name(place), it)).values()
      for it in before {
        make_folder("{it.name(place)}/wind")
        for name in it.files() { write_file("out/{it.name(place)}/{name}", "old") }
      }

      for it in due_to_stay(place, before, if place == "k2" { to_send } else { none }) {
        folders.push(it.name(place))
        paths += it.files().map(name => "{it.name(place)}/{name}")
        if not before.has(it) { paths.push("{it.name(place)}/SHA256SUMS.txt") }
        if place == "k2" and it.hour >= 6 and it.is_whole(place) { has_todays = true }
      }
    }

    expect run_command(command).exit_code == (if has_todays { 0 } else { 1 })
    expect note().contains("Bundles here: {if has_todays { 1 } else { 0 }} of 1.")
    power_loss()
    expect outgoing_folders() == folders.sorted() and outgoing() == paths.sorted()
  })
}

test "incomplete folders do no harm through kills, power cuts and disk errors" with scenarios {
  set_time_limit(120s)
  with_two_bundles(() => {
    supports_swaps = each(true, false)
    main_host().edit_disk(disk => disk.supports_swaps = supports_swaps)
    for path in ["{k2_reduced}/x", "{k2_full}/wind/500.grib", "{lhotse}/x"] {
      write_file("out/{path}", "stale")
    }

    _ = simulate(() => run_command(command))
    expect_no_harm_from_incomplete()
    power_loss()
    expect_no_harm_from_incomplete()

    expect run_command(command).exit_code == 0
    power_loss()
    expect_delivered(both_in_full())
  })
}
