// These tests run the real main on a simulated machine.
import codec
import sha256
import tasks
import unix
import ./forecast { Version }
import ./samples { edition }
import server/scenarios {
  CommandResult, becomes_true, main_host, move_clock, power_loss, read_file, remove_file,
  run_command, set_disk_fault, start_command, write_file,
}

const listing = """
  \{"bundles": [
    \{"place": "lhotse", "day": "2027-03-02", "issued": "2027-03-01T06:00:00Z", "full": ["sat.png"]},
    \{"place": "k2", "day": "2027-03-02", "issued": "2027-03-01T06:00:00Z", "essential": true,
     "full": ["k2.txt", "wind/500.grib"], "reduced": ["k2.txt"]}
  ]}
  """

const k2_full = "2027-03-02_k2_forecast_issued-2027-03-01T060000Z_full"
const k2_reduced = "2027-03-02_k2_forecast_issued-2027-03-01T060000Z_reduced"
const k2_older = "2027-03-02_k2_forecast_issued-2027-02-28T060000Z_full"
const k2_later = "2027-03-02_k2_forecast_issued-2027-03-01T120000Z_full"
const lhotse = "2027-03-02_lhotse_forecast_issued-2027-03-01T060000Z_full"

const ignore = "IGNORE THESE FOLDERS IF THEY ARE HERE\n"
const command = "in out --within 1m"

fn grib() -> Text { List.filled_by(2000, i => "{i}").join(",") }  // This takes several pieces.

// The outgoing folder starts with yesterday's forecast for k2.
fn with_two_bundles(scene: fn()) {
  wind = grib()
  files: [(Str, [u8])] = [
    ("in/bundles.json", listing),
    ("in/k2.txt", "calm"),
    ("in/wind/500.grib", wind),
    ("in/sat.png", "clouds"),
    ("out/{k2_older}/a", "storm"),
    ("out/{k2_older}/b", "snow"),
  ]
  scenarios.run(main, autostart: false, files: files, scene)
}

// Returns the path of every file below the outgoing folder.
fn outgoing() -> List<Text> {
  paths = main_host().edit_disk(disk => disk.files.keys())
  paths.filter_map(path => path.strip_prefix("out/").map(name => copy name)).sorted()
}

// Returns the folders at the top of the outgoing folder, with or without files in them.
fn outgoing_folders() -> List<Text> {
  paths = main_host().edit_disk(disk => disk.folders.keys())
  names = paths.filter_map(path => path.strip_prefix("out/").map(name => copy name))
  names.filter(name => not name.has('/')).sorted()
}

fn make_folder(name: Str) {
  main_host().edit_disk(disk => disk.folders["out/{name}"] = true)
}

fn note() -> Text { read_file("out/NOTE.txt") else "" }

// A folder that a run has sent, and the source's files that it should have.
data Sent { folder: Text, names: List<Text> }

fn Sent.paths(self) -> List<Text> {
  (@names + ["SHA256SUMS.txt"]).sorted().map(name => "{@folder}/{name}")
}

fn Sent.expect_right_checksums(self) {
  lines = @names.sorted().map(name => {
    "{codec.hex(sha256.sha256(read_file("out/{@folder}/{name}") else ""))}  {name}\n"
  })

  expect read_file("out/{@folder}/SHA256SUMS.txt") == "# files: {@names.size}\n{lines.join("")}"
}

// Those folders and the note are all there is, and each has just its files.
fn expect_just(expected: [Sent]) {
  expect outgoing_folders() == expected.map(it => it.folder)
  expect outgoing() == expected.flat_map(it => it.paths()) + ["NOTE.txt"]
  for it in expected {
    it.expect_right_checksums()
    for name in it.names {
      expect read_file("out/{it.folder}/{name}") == read_file("in/{name}")
    }
  }

  lines = expected.map(it => "{it.folder}: ok.\n") + ["{expected.size} of {expected.size} ok.\n"]
  expect check() == CommandResult { exit_code: 0, stdout: lines.join("") }
}

// The note also says that nothing was omitted, and then just `ignored`.
fn expect_delivered(expected: [Sent], ignored: Str = "") {
  expect_just(expected)
  count = expected.size
  expect note().ends_with("Bundles here: {count} of {count}. Nothing was omitted.\n{ignored}")
}

fn sent(folder: Str) -> Sent {
  if folder == k2_full { return Sent { folder, names: ["k2.txt", "wind/500.grib"] } }
  Sent { folder, names: [if folder == k2_reduced { "k2.txt" } else { "sat.png" }] }
}

fn both_in_full() -> List<Sent> { [sent(k2_full), sent(lhotse)] }

fn in_full(names: [Text] = wind_files) -> List<Sent> {
  [Sent { folder: everest_full, names: copy names }]
}

fn reduced_only(name: Str = "summit.txt") -> List<Sent> {
  [Sent { folder: everest_reduced, names: [name] }]
}

test "the bundles and the note are all that's left, and a second run copies nothing"
    with scenarios {
  with_two_bundles(() => {
    expect run_command(
      each("in out --within 1m", "in out --until 2027-03-01T14:50:00+05:45")
    ).exit_code == 0
    expect_delivered(both_in_full())

    again = run_command(command)
    expect again.exit_code == 0 and not again.stdout.contains("copying")
    expect_delivered(both_in_full())
  })
}

test "an older forecast doesn't replace a newer one, even a reduced one" with scenarios {
  with_two_bundles(() => {
    remove_file("in/wind/500.grib")
    expect run_command(command).exit_code == 0
    expect outgoing() == sent(k2_reduced).paths() + sent(lhotse).paths() + ["NOTE.txt"]
    expect note()
      .ends_with("ONLY\n- ESSENTIAL k2 forecast for 2027-03-02: its files couldn't be read.\n")

    write_file("in/wind/500.grib", "stale")
    write_file("in/bundles.json", listing.replace("T06:", "T05:"))
    expect run_command(command).exit_code == 0
    expect outgoing() == sent(k2_reduced).paths() + sent(lhotse).paths() + ["NOTE.txt"]
  })
}

test "if an essential bundle is omitted, yesterday's stays and the note warns of it"
    with scenarios {
  with_two_bundles(() => {
    remove_file("in/k2.txt")
    expect run_command(command).exit_code == 1
    expect outgoing() == ["{k2_older}/a", "{k2_older}/b"] + sent(lhotse).paths() + ["NOTE.txt"]
    expect note().contains("The one here is OLDER, issued 2027-02-28 06:00 UTC.")
  })
}

test "bundles are sent again if their files have been deleted and their folders left"
    with scenarios {
  with_two_bundles(() => {
    expect run_command(command).exit_code == 0
    for path in each(outgoing(), ["{k2_full}/k2.txt"]) { remove_file("out/{path}") }
    expect outgoing_folders() == [k2_full, lhotse] and has_folder("{k2_full}/wind")

    expect run_command("in out --within 10s").exit_code == 0
    expect_delivered(both_in_full())
    expect outgoing_folders() == [k2_full, lhotse]
  })
}

test "a folder with a later issue time only replaces a forecast if it holds a file" with scenarios {
  with_two_bundles(() => {
    expect run_command(command).exit_code == 0
    before = outgoing()
    make_folder(k2_later)
    result = run_command("in out --within 10s")
    expect result.exit_code == 0 and not result.stdout.contains("copying")
    expect outgoing() == before and has_folder(k2_later)
    expect note().ends_with("2 of 2. Nothing was omitted.\n\n{ignore}- {k2_later}: incomplete.\n")

    name = each("x", "deep/down/x")
    write_file("out/{k2_later}/{name}", "")
    expect run_command(command).exit_code == 0
    expect outgoing() == ["{k2_later}/{name}"] + sent(lhotse).paths() + ["NOTE.txt"]
  })
}

test "an empty full version goes, and the whole reduced one stays" with scenarios {
  with_two_bundles(() => {
    write_file("out/{k2_reduced}/k2.txt", "calm")
    make_folder(k2_full)
    remove_file("in/wind/500.grib")
    expect run_command("in out --within 10s").exit_code == 0
    expect outgoing() == ["{k2_reduced}/k2.txt"] + sent(lhotse).paths() + ["NOTE.txt"]
    expect outgoing_folders() == [k2_reduced, lhotse]
    expect note()
      .ends_with("ONLY\n- ESSENTIAL k2 forecast for 2027-03-02: its files couldn't be read.\n")
  })
}

test "an incomplete folder that can't be replaced is left, and its bundle is omitted"
    with scenarios {
  with_two_bundles(() => {
    expect run_command(command).exit_code == 0
    for path in ["out/{k2_full}/k2.txt", "in/k2.txt"] { remove_file(path) }
    before = outgoing()
    expect run_command("in out --within 10s").exit_code == 1
    expect outgoing() == before and read_file("out/{k2_full}/wind/500.grib") == grib()
    expect note().ends_with("""
      Bundles here: 1 of 2.

      OMITTED
      - ESSENTIAL k2 forecast for 2027-03-02: its files couldn't be read.

      {ignore}- {k2_full}: incomplete.

      """)
  })
}

test "a folder that can't be looked into counts as no bundle, and doesn't stop the run"
    with scenarios {
  with_two_bundles(() => {
    write_file("out/{k2_later}/x", "")
    main_host().edit_disk(disk => disk.denied = ["out/{k2_later}"])
    expect run_command(command).exit_code == 0
    expect outgoing_folders() == [k2_full, k2_later, lhotse] and note().contains("2 of 2")
  })
}

fn check() -> CommandResult {
  changes = main_host().edit_disk(disk => disk.changes_tried)
  result = run_command("--check out")
  expect main_host().edit_disk(disk => disk.changes_tried) == changes
  result
}

fn expect_check_says(words: Str) {
  expect check()
    == CommandResult { exit_code: 1, stdout: "{k2_full}: {words}.\n{lhotse}: ok.\n1 of 2 ok.\n" }
}

test "a check passes what a run has delivered, whatever else is there" with scenarios {
  with_two_bundles(() => {
    expect run_command(command).exit_code == 0
    for path in ["{k2_full}/.DS_Store", "theirs/a", ".unfinished-0/{k2_reduced}/a", k2_later] {
      write_file("out/{path}", "stray")
    }

    expect check()
      == CommandResult { exit_code: 0, stdout: "{k2_full}: ok.\n{lhotse}: ok.\n2 of 2 ok.\n" }
  })
}

test "a check fails a folder that has no bundles, or one with no checksums" with scenarios {
  with_two_bundles(() => {
    expect run_command("--check in") == CommandResult { exit_code: 1, stdout: "0 of 0 ok.\n" }
    expect run_command(command).exit_code == 0
    remove_file("out/{k2_full}/SHA256SUMS.txt")
    expect_check_says("no checksums")
  })
}

// Each is done to k2's full version, and leaves all of its files' names.
table Damage          | file: Str {
  cut_file            | "k2.txt"
  changed_file        | "k2.txt"
  longer_file         | "wind/500.grib"
  forbidden_file      | "wind/500.grib"
  cut_checksums       | "SHA256SUMS.txt"
  empty_checksums     | "SHA256SUMS.txt"
  outward_name        | "SHA256SUMS.txt"
  forbidden_checksums | "SHA256SUMS.txt"
}

fn Damage.inflict(self) {
  path = "out/{k2_full}/{@file}"
  had = read_file(path) else panic("it was delivered")
  match self {
    :cut_file => write_file(path, "ca")
    :changed_file => write_file(path, "palm")
    :longer_file => write_file(path, "{had},")
    :cut_checksums => write_file(path, "{had.lines()[..2].join("\n")}\n")
    :empty_checksums => write_file(path, "")
    :outward_name => write_file(path, had.replace("k2.txt", "../NOTE.txt"))
    :forbidden_file | :forbidden_checksums => main_host().edit_disk(disk => disk.denied = [path])
  }
}

test "a check names the damaged file" with scenarios {
  with_two_bundles(() => {
    expect run_command(command).exit_code == 0
    damage = each(Damage.all)
    damage.inflict()
    expect_check_says("damaged: {damage.file}")
  })
}

test "a damaged bundle is sent again" with scenarios {
  with_two_bundles(() => {
    expect run_command(command).exit_code == 0
    each(Damage.all.filter(it => it is not :forbidden_file | :forbidden_checksums)).inflict()
    expect run_command("in out --within 10s").exit_code == 0
    expect_delivered(both_in_full())
  })
}

test "an older forecast stays beside a damaged one that can't be sent again" with scenarios {
  with_two_bundles(() => {
    expect run_command(command).exit_code == 0
    write_file("out/{k2_older}/a", "storm")
    Damage.cut_file.inflict()
    remove_file("in/k2.txt")
    before = outgoing()
    if each(true, false) {
      expect run_command("in out --within 10s").exit_code == 1
      expect note().ends_with("""
        Bundles here: 1 of 2.

        OMITTED
        - ESSENTIAL k2 forecast for 2027-03-02: its files couldn't be read. The one here is OLDER, issued 2027-02-28 06:00 UTC.

        {ignore}- {k2_full}: damaged.

        """)
    } else {
      write_file("in/bundles.json", "{listing.cut_text(",\n").0}]}")
      expect run_command("in out --within 10s").exit_code == 0
      expect note().ends_with("Bundles here: 1 of 1. Nothing was omitted.\n")
    }

    expect outgoing() == before and read_file("out/{k2_full}/k2.txt") == "ca"
  })
}

test "a stray file or missing checksums don't make a run send anything" with scenarios {
  with_two_bundles(() => {
    expect run_command(command).exit_code == 0
    write_file("out/{k2_full}/.DS_Store", "stray")
    if each(true, false) { remove_file("out/{k2_full}/SHA256SUMS.txt") }
    before = outgoing()
    result = run_command("in out --within 10s")
    expect result.exit_code == 0 and not result.stdout.contains("copying") and outgoing() == before
    expect note().ends_with("Bundles here: 2 of 2. Nothing was omitted.\n")
  })
}

test "a check names the first bad file, even if a later one is missing" with scenarios {
  with_two_bundles(() => {
    expect run_command(command).exit_code == 0
    remove_file("out/{k2_full}/wind/500.grib")
    expect_check_says("damaged: wind/500.grib")
    Damage.changed_file.inflict()
    expect_check_says("damaged: k2.txt")
  })
}

type Hour = Int where 4 <= it <= 7

// What a sender has left of one folder. Its subfolder is always left.
data Remains { hour: Hour, version: Version, has_text: Bool, has_wind: Bool, has_other: Bool }

fn Remains.files(self) -> List<Text> {
  names: [(Text, Bool)] = [
    ("k2.txt", @has_text),
    ("wind/500.grib", @has_wind),
    ("wind/other", @has_other),
  ]
  names.filter_map(((name, is_there)) => if is_there { name } else { none })
}

// For k2 the list gives the full version at 5 o'clock, and both at 6. It has nothing for makalu.
const longer_listing = """
  \{"bundles": [
    \{"place": "k2", "day": "2027-03-02", "issued": "2027-03-01T05:00:00Z", "full": ["wind/500.grib"]},
    \{"place": "k2", "day": "2027-03-02", "issued": "2027-03-01T06:00:00Z", "essential": true,
     "full": ["k2.txt", "wind/500.grib"], "reduced": ["k2.txt"]}
  ]}
  """

fn Remains.is_whole(self, place: Str) -> Bool {
  match (place, @hour, @version) {
    ("k2", 5, :full) => @has_wind
    ("k2", 6, :full) => @has_text and @has_wind
    ("k2", 6, :reduced) => @has_text
    else => @has_text or @has_wind or @has_other
  }
}

// Returns the folders that should be left of one place, once `to_send` has had its chance to go.
fn due_to_stay(place: Str, before: [Remains], to_send: Remains?) -> List<Remains> {
  whole = before.filter(it => it.is_whole(place))
  var best = whole.max_by(it => (it.hour, it.version is :full))
  if to_send is some(new)
      and whole.all(it => (it.hour, it.version is :full) < (new.hour, new.version is :full)) {
    best = new
  }

  kept = best else return copy before
  [kept] + before.filter(it => it.hour > kept.hour)
}

fn Remains.name(self, place: Str) -> Text { edition(place, @hour, @version).folder_name() }

test "whatever is left in the folders, only whole ones count, and the best whole one stays" (
  drawn: [[Remains?; 3]; 2],
  readable: Version?,
  supports_swaps: Bool,
) with scenarios {
  files: [(Str, [u8])] = [("in/bundles.json", longer_listing), ("out/NOTE.txt", "")]
  scenarios.run(main, autostart: false, files: files, () => {
    main_host().edit_disk(disk => disk.supports_swaps = supports_swaps)
    to_send = readable.map(version => {
      Remains { hour: 6, version, has_text: true, has_wind: version is :full, has_other: false }
    })

    for name in to_send?.files() else [] { write_file("in/{name}", "new") }

    var folders = List<Text>(), paths: List<Text> = ["NOTE.txt"], has_todays = false
    for index, place in ["k2", "makalu"] {
      before = Map.of(drawn[index].filter_map(it => it), it => (it.name(place), it)).values()
      for it in before {
        make_folder("{it.name(place)}/wind")
        for name in it.files() { write_file("out/{it.name(place)}/{name}", "old") }
      }

      for it in due_to_stay(place, before, if place == "k2" { to_send } else { none }) {
        folders.push(it.name(place))
        paths += it.files().map(name => "{it.name(place)}/{name}")
        if not before.has(it) { paths.push("{it.name(place)}/SHA256SUMS.txt") }
        if place == "k2" and it.hour >= 6 and it.is_whole(place) { has_todays = true }
      }
    }

    expect run_command(command).exit_code == (if has_todays { 0 } else { 1 })
    expect note().contains("Bundles here: {if has_todays { 1 } else { 0 }} of 1.")
    power_loss()
    expect outgoing_folders() == folders.sorted() and outgoing() == paths.sorted()
  })
}

test "storage that hangs doesn't hold the program past its deadline" with scenarios {
  with_two_bundles(() => {
    set_disk_fault(:stalled("out"))
    started = Clock.monotonic()
    expect run_command(command) == CommandResult {
      exit_code: 2,
      stderr: "copy-before: nothing was copied: the storage didn't answer in time\n",
    }

    expect Clock.monotonic() - started < 61s
    set_disk_fault(:ok)
  })
}

test "the deadline is the one that was given, whichever way, even if the date is then set"
    with scenarios {
  with_two_bundles(() => {
    set_disk_fault(:stalled("out"))
    deadline = each("--within 90s", "--until {Clock.now() + 90s}")
    process = start_command("in out {deadline}")
    expect process.wait_for_exit(10s) is none
    move_clock(each(1h, -1h))
    expect process.wait_for_exit(79.5s) is none
    expect process.wait_for_exit(1s) == 2
    set_disk_fault(:ok)
  })
}

table Mistake   | arguments: Str                             | message: Str {
  no_deadline   | "in out"                                   | "give either --within or --until"
  two_deadlines | "in out --within 1m --until 2027-03-01T09:05:00Z" | "give either --within or --until"
  too_late      | "in out --until 2027-03-01T08:00:00Z"      | "the deadline has already passed"
  no_listing    | "out out --within 1m"                      | "\"out/bundles.json\": no such file or folder"
  one_folder    | "in --within 1m"                           | "too few arguments for SOURCE OUTGOING"
  check_missing | "--check elsewhere"                        | "no such file or folder"
  check_file    | "--check in/k2.txt"                        | "in/k2.txt"
  check_within  | "--check out --within 1m"                  | "--check takes one folder and nothing else"
  check_until   | "--check out --until 2027-03-01T09:05:00Z" | "--check takes one folder and nothing else"
  check_source  | "--check out in"                           | "--check takes one folder and nothing else"
  no_outgoing   | "in elsewhere --within 1m"                 | "\"elsewhere\": no such file or folder"
}

test "a mistake in the command changes nothing" with scenarios {
  with_two_bundles(() => {
    mistake = each(Mistake.all)
    result = run_command(mistake.arguments)
    expect result.exit_code == 2 and result.stderr.contains(mistake.message)
    expect outgoing() == ["{k2_older}/a", "{k2_older}/b"]
  })
}

test "a source that the run could overwrite or remove is refused" with scenarios {
  with_two_bundles(() => {
    source = each("out", "out/{k2_older}")
    write_file("{source}/bundles.json", listing.replace("k2.txt", "NOTE.txt"))
    write_file("{source}/NOTE.txt", "calm")
    before = outgoing()
    result = run_command("{source} ./out/ --within 1m")
    expect read_file("{source}/NOTE.txt") == "calm" and outgoing() == before
    expect result.exit_code == 2 and result.stderr.contains("SOURCE can't be OUTGOING or inside it")
  })
}

// Whatever has happened, each folder on show is whole, k2 has a forecast, and the note is true.
fn expect_rules_hold() {
  wind = grib()
  contents: [(Str, [(Str, Str)])] = [
    (k2_older, [("a", "storm"), ("b", "snow")]),
    (k2_full, [("k2.txt", "calm"), ("wind/500.grib", wind)]),
    (k2_reduced, [("k2.txt", "calm")]),
    (lhotse, [("sat.png", "clouds")]),
  ]
  for (folder, files) in contents {
    if not has_folder(folder) { continue }
    for (name, text) in files { expect read_file("out/{folder}/{name}") == text }
    if folder != k2_older { sent(folder).expect_right_checksums() }
  }

  has_todays_k2 = has_folder(k2_full) or has_folder(k2_reduced)
  expect has_todays_k2 or has_folder(k2_older)
  if note().contains("Bundles here") {
    if not has_todays_k2 { expect note().contains("- ESSENTIAL k2") }
    if not has_folder(lhotse) { expect note().contains("- lhotse") }
  }
}

fn has_folder(name: Str) -> Bool { main_host().edit_disk(disk => disk.is_folder("out/{name}")) }

test "the rules hold through kills, power cuts and disk errors, and the next run finishes"
    with scenarios {
  set_time_limit(120s)
  with_two_bundles(() => {
    result = simulate(() => run_command(command))
    expect_rules_hold()
    power_loss()
    expect_rules_hold()
    if result.exit_code == 0 { expect has_folder(k2_full) or has_folder(k2_reduced) }

    expect run_command(command).exit_code == 0
    power_loss()
    expect_delivered(both_in_full())
  })
}

// Only k2's older forecast is whole to begin with, so it has to stay until one of today's is.
fn expect_no_harm_from_incomplete() {
  has_reduced = read_file("out/{k2_reduced}/k2.txt") == "calm"
  has_full = read_file("out/{k2_full}/k2.txt") == "calm"
  if has_full { expect read_file("out/{k2_full}/wind/500.grib") == grib() }
  if not has_reduced and not has_full {
    expect read_file("out/{k2_older}/a") == "storm" and read_file("out/{k2_older}/b") == "snow"
    if note().contains("Bundles here") { expect note().contains("OMITTED\n- ESSENTIAL k2") }
  }

  if note().contains("Bundles here") and not note().contains("- lhotse") {
    expect read_file("out/{lhotse}/sat.png") == "clouds"
  }
}

test "incomplete folders do no harm through kills, power cuts and disk errors" with scenarios {
  set_time_limit(120s)
  with_two_bundles(() => {
    supports_swaps = each(true, false)
    main_host().edit_disk(disk => disk.supports_swaps = supports_swaps)
    for path in ["{k2_reduced}/x", "{k2_full}/wind/500.grib", "{lhotse}/x"] {
      write_file("out/{path}", "stale")
    }

    _ = simulate(() => run_command(command))
    expect_no_harm_from_incomplete()
    power_loss()
    expect_no_harm_from_incomplete()

    expect run_command(command).exit_code == 0
    power_loss()
    expect_delivered(both_in_full())
  })
}

// k2's full version is damaged, so its older forecast has to stay until one of today's is right.
fn expect_no_harm_from_damaged() {
  if has_folder(k2_full) { expect read_file("out/{k2_full}/SHA256SUMS.txt") is not none }
  has_full = read_file("out/{k2_full}/k2.txt") == "calm"
  if has_full { sent(k2_full).expect_right_checksums() }
  if has_full or read_file("out/{k2_reduced}/k2.txt") == "calm" { return }

  expect read_file("out/{k2_older}/a") == "storm"
  if note().contains("Bundles here") {
    expect ["OMITTED", "NOT CHECKED"].any(section => note().contains("{section}\n- ESSENTIAL k2"))
  }
}

// With no reduced version, the damaged folder is still there when its replacement is ready.
fn with_damaged_forecast(scene: fn()) {
  with_two_bundles(() => {
    expect run_command(command).exit_code == 0
    if each(true, false) {
      write_file("in/bundles.json", listing.replace(`, "reduced": ["k2.txt"]`, ""))
    }

    write_file("out/{k2_older}/a", "storm")
    remove_file("out/NOTE.txt")
    Damage.changed_file.inflict()
    scene()
  })
}

test "a damaged folder does no harm through kills, power cuts and disk errors" with scenarios {
  set_time_limit(120s)
  with_damaged_forecast(() => {
    supports_swaps = each(true, false)
    main_host().edit_disk(disk => disk.supports_swaps = supports_swaps)
    _ = simulate(() => run_command(command))
    expect_no_harm_from_damaged()
    power_loss()
    expect_no_harm_from_damaged()

    expect run_command(command).exit_code == 0
    power_loss()
    expect_delivered(both_in_full())
  })
}

test "one failed call, wherever it comes, doesn't keep a damaged folder from being replaced"
    with scenarios {
  set_time_limit(120s)
  with_damaged_forecast(() => {
    changes = each(0..80)
    main_host().edit_disk(disk => disk.failing_changes = [changes])
    expect run_command(command).exit_code == 0
    if changes == 79 {
      expect main_host().edit_disk(disk => disk.failing_changes.size) == 1
    }

    main_host().edit_disk(disk => disk.failing_changes.clear())
    power_loss()
    expect_delivered(both_in_full())
  })
}

test "where the storage has no locks, two runs at once replace a damaged folder" with scenarios {
  set_time_limit(120s)
  with_damaged_forecast(() => {
    main_host().edit_disk(disk => disk.has_flock = false)
    set_disk_fault(:slow(100ms))
    first = start_command(command)
    _ = tasks.sleep(200ms * each(0..15))
    second = start_command(command)
    expect becomes_true(61s, () => {
      expect_no_harm_from_damaged()
      first.exit_code() is not none and second.exit_code() is not none
    })

    expect read_file("out/{k2_full}/k2.txt") == "calm"
  })
}

test "one failed call on the storage, wherever it comes, costs nothing" with scenarios {
  with_two_bundles(() => {
    changes = each(0..90)
    main_host().edit_disk(disk => disk.failing_changes = [changes])
    expect run_command(command).exit_code == 0

    // The last one is past the end of the run, so no call was left out.
    if changes == 89 {
      expect main_host().edit_disk(disk => disk.failing_changes.size) == 1
    }

    main_host().edit_disk(disk => disk.failing_changes.clear())
    power_loss()
    expect_delivered(both_in_full())
  })
}

test "of two runs at once, one may be turned away, and the other finishes" with scenarios {
  with_two_bundles(() => {
    results = simulate(only: [], () => tasks.map_index(2, _ => run_command(command)))
    expect results.any(result => result.exit_code == 0)
    for result in results {
      expect result.exit_code == 0 or result.stderr.contains("another run is using")
    }

    expect_delivered(both_in_full())
  })
}

// The later run takes the earlier one's work folder for a leftover, so the earlier may not finish.
test "where the storage has no locks, two runs at once still keep the rules" with scenarios {
  with_two_bundles(() => {
    main_host().edit_disk(disk => disk.has_flock = false)
    set_disk_fault(:slow(100ms))
    first = start_command(command)
    _ = tasks.sleep(100ms * each(0..30))
    second = start_command(command)
    expect becomes_true(61s, () => {
      expect_rules_hold()
      first.exit_code() is not none and second.exit_code() is not none
    })

    expect first.exit_code() == 0 or second.exit_code() == 0
    power_loss()

    // If the other run delivers the full version first, this one only sees it as it makes its note.
    was_beaten = (first.stdout() + second.stdout()).contains("abandoning k2")
    is_named = was_beaten and note().contains(ignore)
    expect_delivered(
      both_in_full(),
      if is_named { "\n{ignore}- {k2_reduced}: outdated.\n" } else { "" },
    )
  })
}

test "however little room there is, a run that starts leaves its final note" with scenarios {
  with_two_bundles(() => {
    room = 100 * each(0..12) + each(0, 9000)
    main_host().edit_disk(disk => disk.free_bytes = room)
    result = run_command(command)
    expect_rules_hold()
    expect not outgoing().any(path => path.starts_with("."))
    if result.exit_code == 2 {
      expect room < 1000 and result.stderr.contains("nothing was copied")
    } else {
      expect note().contains("Bundles here")
      expect has_folder(k2_full) or note().contains("k2 forecast for 2027-03-02: not enough room.")
    }
  })
}

test "an essential bundle gets the room of an earlier run's unfinished copy" with scenarios {
  with_two_bundles(() => {
    write_file("out/.unfinished-0123abcd/clouds/tile", List.filled(20_000, u8(0)))
    room = each(0, 500, 5000)
    main_host().edit_disk(disk => disk.free_bytes = room)
    expect run_command(command).exit_code == 0
    expect_delivered(both_in_full())
  })
}

test "Ctrl-C ends the copying, and the note says what's missing" with scenarios {
  with_two_bundles(() => {
    set_disk_fault(:slow(500ms))
    process = start_command(command)
    expect becomes_true(1m, () => process.stdout().contains("copying lhotse"))
    process.signal(:int)
    expect process.wait_for_exit(30s) == 130
    expect outgoing() == sent(k2_full).paths() + ["NOTE.txt"]
    expect note().contains("- lhotse forecast for 2027-03-02: the copying was stopped early.")
  })
}

test "Ctrl-C leaves the final note however early in the run it comes" with scenarios {
  with_two_bundles(() => {
    write_file("out/NOTE.txt", "yesterday's")
    set_disk_fault(:slow(500ms))
    process = start_command(command)
    _ = tasks.sleep(100ms + 250ms * each(0..24))
    process.signal(:int)
    expect process.wait_for_exit(30s) == 130
    expect_rules_hold()
    expect note().contains("Bundles here") and not outgoing().any(path => path.starts_with("."))
  })
}

test "after a signal, storage that hangs gets thirty seconds for the note" with scenarios {
  with_two_bundles(() => {
    set_disk_fault(:slow(100ms))
    process = start_command("in out --within 1h")
    expect becomes_true(1m, () => process.stdout().contains("copying k2"))
    set_disk_fault(:stalled("out"))
    (signal, exit_code) = each((unix.SignalKind.int, 130), (:term, 143), (:hup, 129))
    process.signal(signal)
    expect process.wait_for_exit(29s) is none

    recovers = each(true, false)
    if recovers { set_disk_fault(:ok) }
    expect process.wait_for_exit(2s) == exit_code
    set_disk_fault(:ok)
    expect_rules_hold()
    expect note().contains(if recovers { "stopped early" } else { "Copying did not finish." })
  })
}

test "the copying goes on if nobody is reading the progress" with scenarios {
  with_two_bundles(() => {
    process = start_command(command)
    process.close_output()
    expect process.wait_for_exit(1m) == 0
    expect_delivered(both_in_full())
  })
}

test "if the storage hangs midway, the run ends on time and the provisional note stays"
    with scenarios {
  with_two_bundles(() => {
    started = Clock.monotonic()
    set_disk_fault(:slow(100ms))
    process = start_command(command)
    expect becomes_true(1m, () => process.stdout().contains("copying k2"))
    set_disk_fault(:stalled("out"))
    expect process.wait_for_exit(2m) == 3
    expect Clock.monotonic() - started < 61s

    set_disk_fault(:ok)
    expect_rules_hold()
    expect note().contains("Copying did not finish.")
  })
}

test "after a long stall the copying goes on, and the rules hold throughout" with scenarios {
  with_two_bundles(() => {
    set_disk_fault(:slow(100ms))
    process = start_command(command)
    expect becomes_true(1m, () => process.stdout().contains("copying k2"))
    _ = tasks.sleep(100ms * each(0..20))
    set_disk_fault(:stalled("out"))
    _ = tasks.sleep(30s)

    set_disk_fault(:slow(100ms))
    expect becomes_true(10s, () => {
      expect_rules_hold()
      process.stdout().contains("Bundles here")
    })

    expect process.wait_for_exit(10s) == 0
    power_loss()
    expect_delivered(both_in_full())
  })
}

test "with slow syncs, whatever the deadline, the run keeps it and the rules hold" with scenarios {
  with_two_bundles(() => {
    set_disk_fault(:slow(500ms))
    seconds = 2 * each(1..=12)
    started = Clock.monotonic()
    result = run_command("in out --within {seconds}s")
    expect Clock.monotonic() - started < 1s * seconds + 600ms  // The fake can't abandon a sync.
    expect_rules_hold()
    if seconds >= 8 { expect note().contains("Bundles here") }
    if seconds >= 16 { expect result.exit_code == 0 }
  })
}

test "a source folder that hangs doesn't hold the program past its deadline" with scenarios {
  with_two_bundles(() => {
    set_disk_fault(:stalled("in"))
    expect start_command(command).wait_for_exit(61s) == 2
    set_disk_fault(:ok)
  })
}

const everest_full = "2027-05-14_everest_forecast_issued-2027-05-13T060000Z_full"
const everest_reduced = "2027-05-14_everest_forecast_issued-2027-05-13T060000Z_reduced"
const unreadable = "- ESSENTIAL everest forecast for 2027-05-14: its files couldn't be read.\n"
const summit = "Summit wind 115 km/h\n"
const wind_files: List<Text> = ["summit.txt", "wind/300hpa.grib", "wind/upper/200hpa.grib"]

const wind_checksums = """
  # files: 3
  61f78ef4dd6a9adb773aeb202ecc0b222e3f824a29ad1c6a735acb07482685b3  summit.txt
  ba7816bf8f01cfea414140de5dae2223b00361a396177a9cb410ff61f20015ad  wind/300hpa.grib
  e3b0c44298fc1c149afbf4c8996fb92427ae41e4649b934ca495991b7852b855  wind/upper/200hpa.grib

  """

fn everest(full: Str = `["summit.txt", "wind/"]`, reduced: Str = `["summit.txt"]`) -> Text {
  """
    \{"place": "everest", "day": "2027-05-14", "issued": "2027-05-13T06:00:00Z",
     "essential": true, "full": {full}, "reduced": {reduced}}
    """
}

fn write_list(bundles: Str) { write_file("in/bundles.json", "\{\"bundles\": [{bundles}]}") }

// The list names the source's wind folder, and the outgoing folder starts empty.
fn with_wind_folder(scene: fn()) {
  files: [(Str, [u8])] = [
    ("in/summit.txt", summit),
    ("in/wind/300hpa.grib", "abc"),
    ("in/wind/upper/200hpa.grib", ""),
    ("in/wind/.DS_Store", "stray"),
    ("in/wind/.cache/index", "stray"),
    ("in/windward.txt", "stray"),
  ]
  scenarios.run(main, autostart: false, files: files, () => {
    main_host()
      .edit_disk(disk => for path in ["in/wind/spare", "out"] { disk.folders[path] = true })
    write_list(everest())
    scene()
  })
}

fn run_briefly() -> CommandResult { run_command("in out --within 10s") }

fn expect_nothing_is_copied() {
  result = run_briefly()
  expect result.exit_code == 0 and not result.stdout.contains("copying")
}

test "a listed folder's files are each sent once, and a second run copies nothing" with scenarios {
  with_wind_folder(() => {
    if each(false, true) {
      write_list(everest(`["wind/upper/", "wind/", "wind/300hpa.grib", "summit.txt"]`))
    }

    expect run_briefly().exit_code == 0
    expect_delivered(in_full())
    expect read_file("out/{everest_full}/SHA256SUMS.txt") == wind_checksums
    expect not has_folder("{everest_full}/wind/spare")

    expect_nothing_is_copied()
    expect_delivered(in_full())
  })
}

test "what's hidden in a listed folder is sent if it's named" with scenarios {
  with_wind_folder(() => {
    (entry, name) =
      each(("wind/.DS_Store", "wind/.DS_Store"), ("wind/.cache/", "wind/.cache/index"))
    write_list(everest("[\"summit.txt\", \"wind/\", \"{entry}\"]"))
    expect run_briefly().exit_code == 0
    expect_delivered(in_full(wind_files + [name]))
    expect read_file("out/{everest_full}/SHA256SUMS.txt")?.starts_with("# files: 4\n") == true
  })
}

test "a listed folder that has nothing to send costs its version" with scenarios {
  with_wind_folder(() => {
    write_list(everest(`["summit.txt", "snow/"]`, `["wind/upper/"]`))
    match each(0..4) {
      0 => {}
      1 => main_host().edit_disk(disk => disk.folders["in/snow"] = true)
      2 => write_file("in/snow/.DS_Store", "stray")
      else => write_file("in/snow", "a file")
    }

    expect run_briefly().exit_code == 0
    expect_just(reduced_only("wind/upper/200hpa.grib"))
    expect note().ends_with("1 of 1. Nothing was omitted.\n\nREDUCED VERSION ONLY\n{unreadable}")
  })
}

test "an entry with no slash at its end is a file's name" with scenarios {
  with_wind_folder(() => {
    write_list(everest(`["wind"]`, "null"))
    expect run_briefly().exit_code == 1
    expect outgoing() == ["NOTE.txt"] and outgoing_folders().is_empty()
    expect note().ends_with("Bundles here: 0 of 1.\n\nOMITTED\n{unreadable}")
  })
}

test "a folder's entry follows the rules for a name" with scenarios {
  with_wind_folder(() => {
    (full, message) = each(
      (each(`["/"]`, `["./"]`, `["../wind/"]`, `["wind//"]`), "must be a relative path"),
      (`["sha256sums.txt/"]`, "kept for the checksums"),
      (`["wind/", "wind/"]`, "none twice"),
    )
    write_list(everest(full))
    result = run_briefly()
    expect result.exit_code == 2 and result.stderr.contains(message)
    expect outgoing().is_empty() and outgoing_folders().is_empty()
  })
}

test "a bundle is sent again if it has lost one of a listed folder's files" with scenarios {
  with_wind_folder(() => {
    expect run_briefly().exit_code == 0
    remove_file("out/{everest_full}/wind/300hpa.grib")
    if each(false, true) { remove_file("out/{everest_full}/SHA256SUMS.txt") }
    expect run_briefly().exit_code == 0
    expect_delivered(in_full())
  })
}

test "a delivered bundle stays whole when its source folder is cleared" with scenarios {
  with_wind_folder(() => {
    expect run_briefly().exit_code == 0
    before = outgoing()
    for name in wind_files[1..each(2, 3)] { remove_file("in/{name}") }
    expect_nothing_is_copied()
    expect outgoing() == before and note().ends_with("1 of 1. Nothing was omitted.\n")
  })
}

test "a bundle with no checksums is sent again if its listed folder has gained a file"
    with scenarios {
  with_wind_folder(() => {
    write_list(everest(reduced: each(`["summit.txt"]`, "null")))
    expect run_briefly().exit_code == 0
    remove_file("out/{everest_full}/SHA256SUMS.txt")
    write_file("in/wind/late.grib", "late")
    expect run_briefly().exit_code == 0
    expect_delivered(in_full(wind_files + ["wind/late.grib"]))
  })
}

test "a full version that can't be sent again only goes for its reduced one if it has lost a file"
    with scenarios {
  with_wind_folder(() => {
    expect run_briefly().exit_code == 0
    write_file("in/wind/late.grib", "late")
    main_host().edit_disk(disk => disk.denied = ["in/wind/late.grib"])
    lost = each("", "summit.txt", "wind/300hpa.grib")
    if lost != "" { remove_file("out/{everest_full}/{lost}") }

    for _ in 0..2 {
      expect run_briefly().exit_code == 0
      if lost != "" { expect_just(reduced_only()) } else { expect_delivered(in_full()) }
    }

    // It still goes for a newer forecast.
    write_list(everest().replace("T06:", "T12:"))
    expect run_briefly().exit_code == 0
    expect_just([Sent { folder: everest_reduced.replace("T06", "T12"), names: ["summit.txt"] }])
  })
}

test "an older issue in the list isn't judged by the next model run's files" with scenarios {
  with_wind_folder(() => {
    expect run_briefly().exit_code == 0
    remove_file("in/wind/300hpa.grib")
    write_file("in/wind/12z.grib", "newer")
    newer = everest(`["missing.txt", "wind/"]`, "null").replace("T06:", "T12:")
    write_list("{everest()}, {newer}")
    is_whole = each(true, false)
    if not is_whole { remove_file("out/{everest_full}/wind/300hpa.grib") }

    expect run_briefly().exit_code == 1 and outgoing_folders() == [everest_full]
    expect note().contains("The one here is OLDER, issued 2027-05-13 06:00 UTC.") == is_whole
    expect note().contains("{everest_full}: incomplete.") != is_whole
  })
}

test "a listed folder that hangs doesn't hold the program past its deadline" with scenarios {
  with_wind_folder(() => {
    set_disk_fault(:stalled("in/wind/upper"))
    expect start_command(command).wait_for_exit(61s) == 2
    set_disk_fault(:ok)
    expect outgoing().is_empty()
  })
}

test "a listed folder arrives whole or not at all, through kills, power cuts and disk errors"
    with scenarios {
  set_time_limit(120s)
  with_wind_folder(() => {
    _ = simulate(() => run_command(command))
    power_loss()
    if has_folder(everest_full) {
      expect read_file("out/{everest_full}/SHA256SUMS.txt") == wind_checksums
      expect check().exit_code == 0
    }

    expect run_command(command).exit_code == 0
    power_loss()
    expect_delivered(in_full())
  })
}

test "names that differ only in case are all sent, unless the storage can't tell them apart"
    with scenarios {
  with_wind_folder(() => {
    twin = each("wind/300HPA.grib", "wind/UPPER", "wind/Upper/200hpa.grib")
    write_file("in/{twin}", "twin")
    ignores_case = each(false, true)
    main_host().edit_disk(disk => disk.ignores_case = ignores_case)
    expect run_briefly().exit_code == 0
    if not ignores_case { return expect_delivered(in_full(wind_files + [twin])) }

    expect_just(reduced_only())
    expect note().ends_with("2027-05-14: the storage refused a name.\n")
  })
}

const all_here = "Bundles here: 1 of 1. Nothing was omitted.\n"

fn charts(prefix: Str) -> List<Text> {
  List.filled_by(40, i => "wind/{prefix}{i.zero_pad(2)}.grib")
}

// The forecast has no reduced version, and its folder has forty charts.
fn with_forty_charts(scene: fn()) {
  with_wind_folder(() => {
    for name in wind_files[1..] { remove_file("in/{name}") }
    for name in charts("chart") { write_file("in/{name}", name) }
    write_list(everest(reduced: "null"))
    scene()
  })
}

fn contents_of(folder: Str) -> List<(Text, Text?)> {
  outgoing().filter(path => path.starts_with(folder)).map(path => (path, read_file("out/{path}")))
}

test "delivered charts stay when their source folder is cleared but for one file, or refilled"
    with scenarios {
  with_forty_charts(() => {
    expect run_briefly().exit_code == 0
    delivered = contents_of(everest_full)
    for name in charts("chart") { remove_file("in/{name}") }
    write_file("in/wind/Thumbs.db", "")
    expect_nothing_is_copied()
    expect contents_of(everest_full) == delivered and note().ends_with(all_here)

    remove_file("in/wind/Thumbs.db")
    for name in charts("next") { write_file("in/{name}", name) }
    forecast = everest(reduced: "null")
    write_list("{forecast}, {forecast.replace("05-14", "05-15")}")
    expect run_briefly().exit_code == 0 and contents_of(everest_full) == delivered
    next_day = everest_full.replace("05-14", "05-15")
    for name in charts("next") { expect read_file("out/{next_day}/{name}") == name }
  })
}

test "a new file in a listed folder needs a later issue time, and the screen says so"
    with scenarios {
  with_forty_charts(() => {
    expect not run_briefly().stdout.contains("later issue time")
    write_file("in/wind/late.grib", "late")
    result = run_briefly()
    expect result.exit_code == 0 and not result.stdout.contains("copying")
    expect result.stdout.lines().any(line => {
      line.contains("wind/late.grib") and line.contains("a later issue time")
    })

    names = ["summit.txt"] + charts("chart")
    expect_delivered(in_full(names))

    write_list(everest(reduced: "null").replace("T06:", "T12:"))
    later = everest_full.replace("T06", "T12")
    for _ in 0..2 {
      again = run_briefly()
      expect again.exit_code == 0 and not again.stdout.contains("later issue time")
      expect_just([Sent { folder: later, names: names + ["wind/late.grib"] }])
      remove_file("out/{later}/wind/chart07.grib")
    }
  })
}

// What a source folder has under one name.
type Holding = nothing | chart | other_chart | forbidden | subfolder

fn clear_wind() {
  main_host().edit_disk(disk => {
    disk.files.retain((path, _) => not path.starts_with("in/wind/"))
    disk.folders.retain((path, _) => not path.starts_with("in/wind/"))
  })
}

fn fill_wind(holdings: [Holding]) {
  clear_wind()
  for index, holding in holdings {
    path = "in/wind/{"x".repeat(index + 1)}"
    match holding {
      :nothing => {}
      :subfolder => write_file("{path}/deep", "deep")
      else => write_file(path, holding.name)
    }

    if holding is :forbidden { main_host().edit_disk(disk => disk.denied.push(path)) }
  }
}

test "whatever its source folder comes to hold, a sound delivery counts and is left as it is" (
  first: [Holding; 4],
  later: [Holding; 4],
  has_reduced: Bool,
  is_essential: Bool,
  has_stray: Bool,
) with scenarios {
  with_wind_folder(() => {
    forecast = everest(reduced: if has_reduced { `["summit.txt"]` } else { "null" })
    write_list(forecast.replace("true", "{is_essential}"))
    fill_wind(first.map(it => if it is :forbidden { Holding.chart } else { it }))
    write_file("in/wind/first", "first")
    expect run_briefly().exit_code == 0
    if has_stray { write_file("out/{everest_full}/wind/.DS_Store", "stray") }
    delivered = contents_of(everest_full)

    fill_wind(later)
    expect_nothing_is_copied()
    expect outgoing_folders() == [everest_full] and contents_of(everest_full) == delivered
    expect note().ends_with(all_here)
  })
}

const clouds_full = "2027-05-14_everest_clouds_issued-2027-05-13T060000Z_full"

fn clouds(full: Str) -> Text {
  """
    \{"place": "everest", "day": "2027-05-14", "topic": "clouds", "issued": "2027-05-13T06:00:00Z",
     "full": {full}}
    """
}

test "an optional folder that hangs costs neither the forecast nor the note" with scenarios {
  with_wind_folder(() => {
    write_file("in/tiles/0", "tile")
    write_list("{everest(`["summit.txt"]`, "null")}, {clouds(`["tiles/"]`)}")
    set_disk_fault(:stalled(each("in/tiles", "in/tiles/0")))
    process = start_command("in out --within 5s")
    expect becomes_true(1.2s, () => has_folder(everest_full))
    expect process.wait_for_exit(3.8s) == 0
    set_disk_fault(:ok)
    expect note()
      .ends_with("1 of 2.\n\nOMITTED\n- everest clouds for 2027-05-14: not enough time.\n")
  })
}

test "an optional folder with no checksums is only judged once its source has been listed"
    with scenarios {
  with_wind_folder(() => {
    older = clouds_full.replace("T06", "T00")
    for path in ["in/tiles/0", "out/{clouds_full}/tiles/0", "out/{older}/a"] {
      write_file(path, "old")
    }

    is_whole = each(true, false)
    if not is_whole { write_file("in/tiles/1", "new") }
    write_list("{everest()}, {clouds(`["tiles/"]`)}")
    set_disk_fault(:stalled("in/tiles"))
    process = start_command(command)
    _ = tasks.sleep(5s)
    expect outgoing_folders().filter(name => not name.starts_with("."))
      == [older, clouds_full, everest_full]

    set_disk_fault(:ok)
    expect process.wait_for_exit(5s) == 0 and outgoing_folders() == [clouds_full, everest_full]
    expect process.stdout().contains("copying everest clouds") != is_whole
    expect note().ends_with("Bundles here: 2 of 2. Nothing was omitted.\n")
  })
}

test "a sound optional delivery counts even if its source folder hangs" with scenarios {
  with_wind_folder(() => {
    write_file("in/tiles/0", "tile")
    write_list("{everest()}, {clouds(`["tiles/"]`)}")
    expect run_briefly().exit_code == 0
    set_disk_fault(:stalled("in/tiles"))
    expect start_command(command).wait_for_exit(3s) == 0
    set_disk_fault(:ok)
    expect note().ends_with("Bundles here: 2 of 2. Nothing was omitted.\n")
  })
}

const changed = "2027-05-14: its files changed during the copy.\n"

fn has_copied(name: Str) -> Bool {
  outgoing().any(path => path.starts_with(".unfinished-") and path.ends_with(name))
}

test "a version is abandoned if a file grows after its copy" with scenarios {
  with_forty_charts(() => {
    set_disk_fault(:slow(30ms))
    process = start_command(command)
    expect becomes_true(1m, () => has_copied("chart01.grib"))
    write_file("in/wind/chart00.grib", "wind/chart00.gribdef")
    expect process.wait_for_exit(1m) == 1 and outgoing() == ["NOTE.txt"]
    expect note().ends_with("0 of 1.\n\nOMITTED\n- ESSENTIAL everest forecast for {changed}")
  })
}

test "a damaged bundle isn't sent again from a file that has changed during the run"
    with scenarios {
  with_forty_charts(() => {
    write_file("in/clouds.png", "today's")
    write_list(clouds(`["clouds.png"]`))
    expect run_briefly().exit_code == 0
    write_file("out/{clouds_full}/clouds.png", "damaged")

    write_list("{clouds(`["clouds.png"]`)}, {everest(reduced: "null")}")
    set_disk_fault(:slow(100ms))
    process = start_command(command)
    _ = tasks.sleep(2s)
    write_file("in/clouds.png", "the next")
    expect process.wait_for_exit(1m) == 0 and has_folder(everest_full)
    expect note().contains("1 of 2.\n\nOMITTED\n- everest clouds for {changed}")
  })
}

type Change = rewritten | extended | replaced | made_a_folder | vanished

fn Change.make(self, path: Str) {
  had = read_file(path) else panic("it's in the source")
  if self is :replaced | :made_a_folder | :vanished { remove_file(path) }
  match self {
    :rewritten => write_file(path, had.upper_ascii())
    :extended => write_file(path, "{had}def")
    :replaced => write_file(path, had)
    :made_a_folder => write_file("{path}/a", had)
    :vanished => {}
  }
}

// Each change comes in the middle of each of the run's syncs in turn, until after its last.
test "whenever a file changes, its bundle only appears if it had done so already" with scenarios {
  set_time_limit(120s)
  with_wind_folder(() => {
    write_list(everest(reduced: "null"))
    if each(false, true) { write_file("out/{everest_full}/stale", "") }
    (change, name) = (each(Change.all), each("summit.txt", "wind/300hpa.grib"))
    had = read_file("in/{name}")
    set_disk_fault(:slow(100ms))
    process = start_command(command)
    step = each(0..18)
    _ = tasks.sleep(50ms + 100ms * step)
    has_appeared = read_file("out/{everest_full}/{name}") is not none
    is_spared = has_appeared or (change is :vanished and has_copied(name))
    if step == 17 { expect has_appeared }
    change.make("in/{name}")

    expect process.wait_for_exit(1m) == (if is_spared { 0 } else { 1 })
    expect read_file("out/{everest_full}/{name}") == (if is_spared { had } else { none })
    if not is_spared and change is not :vanished { expect note().contains(changed) }
  })
}

const two_charts: List<Text> = ["summit.txt", "wind/a.grib", "wind/b.grib"]

fn with_two_charts(scene: fn()) {
  with_wind_folder(() => {
    clear_wind()
    write_file("in/wind/a.grib", "abc")
    write_file("in/wind/b.grib", "def")
    scene()
  })
}

// The source has no snow.txt.
fn later_issue() -> Text {
  everest(`["snow.txt"]`, `["snow.txt"]`).replace("T06:", "T12:")
}

test "a version is sent again if the list gives it one more file or folder" with scenarios {
  with_two_charts(() => {
    expect run_briefly().exit_code == 0
    (entry, name) = each(("snow.txt", "snow.txt"), ("snow/", "snow/c.grib"))
    write_file("in/{name}", "snow")
    write_list(everest("[\"summit.txt\", \"wind/\", \"{entry}\"]"))
    result = run_briefly()
    expect result.exit_code == 0 and not result.stdout.contains("damaged")
    expect_delivered(in_full(two_charts + [name]))
    expect read_file("out/{everest_full}/SHA256SUMS.txt")?.starts_with("# files: 4\n") == true
  })
}

test "a full version goes for its reduced one if the list names a file that's nowhere"
    with scenarios {
  with_two_charts(() => {
    expect run_briefly().exit_code == 0
    write_list(everest(`["summit.txt", "wind/", "snow.txt"]`))
    expect run_briefly().exit_code == 0
    expect_just(reduced_only())
    expect note().ends_with("REDUCED VERSION ONLY\n{unreadable}")
  })
}

test "a later run's upgrade has what the listed folder holds then" with scenarios {
  with_two_charts(() => {
    clear_wind()
    main_host().edit_disk(disk => disk.folders.retain((path, _) => path != "in/wind"))
    expect run_briefly().exit_code == 0
    expect_just(reduced_only())

    write_file("in/wind/c.grib", "ghi")
    expect run_briefly().exit_code == 0
    expect_delivered(in_full(["summit.txt", "wind/c.grib"]))
  })
}

test "a damaged version's replacement has what the listed folder holds then" with scenarios {
  with_two_charts(() => {
    expect run_briefly().exit_code == 0
    write_file("out/{everest_full}/wind/a.grib", "abX")
    clear_wind()
    write_file("in/wind/c.grib", "ghi")
    expect run_briefly().exit_code == 0
    expect_delivered(in_full(["summit.txt", "wind/c.grib"]))
  })
}

test "an older issue in the list isn't sent when the newer one can't be" with scenarios {
  with_two_charts(() => {
    write_list("{everest()}, {later_issue()}")
    expect run_briefly().exit_code == 1
    expect outgoing() == ["NOTE.txt"] and outgoing_folders().is_empty()
    expect note().ends_with("Bundles here: 0 of 1.\n\nOMITTED\n{unreadable}")
  })
}

test "a folder that the note calls older isn't read, so only a check finds its damage"
    with scenarios {
  with_two_charts(() => {
    expect run_briefly().exit_code == 0
    write_file("out/{everest_full}/summit.txt", summit.replace("115", "015"))
    write_list(later_issue())
    expect run_briefly().exit_code == 1 and outgoing_folders() == [everest_full]
    expect note().ends_with("The one here is OLDER, issued 2027-05-13 06:00 UTC.\n")
    expect check() == CommandResult {
      exit_code: 1,
      stdout: "{everest_full}: damaged: summit.txt.\n0 of 1 ok.\n",
    }
  })
}

test "the screen names only the first new file, and none once a later issue is listed"
    with scenarios {
  with_two_charts(() => {
    expect run_briefly().exit_code == 0
    for name in ["z", "c"] { write_file("in/wind/{name}.grib", "late") }
    result = run_briefly()
    expect result.exit_code == 0
    expect result.stdout.lines().filter(line => line.contains(".grib")).join("\n")
      == "everest forecast for 2027-05-14 (full) was delivered without wind/c.grib: "
        + "new files need a later issue time"

    write_list("{everest()}, {later_issue()}")
    again = run_briefly()
    expect again.exit_code == 1 and not again.stdout.contains("delivered without")
    expect_just(in_full(two_charts))
  })
}

test "an empty list leaves what was delivered" with scenarios {
  with_two_charts(() => {
    expect run_briefly().exit_code == 0
    write_list("")
    expect run_briefly().exit_code == 0
    expect_just(in_full(two_charts))
    expect note().ends_with("Bundles here: 0 of 0. Nothing was omitted.\n")
  })
}
