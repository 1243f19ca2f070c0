// A source with an essential bundle for everest, whose list names a folder.
import server/scenarios { main_host, remove_file, write_file }
import ../main { Sent, with_files }

pub const everest_full = "2027-05-14_everest_forecast_issued-2027-05-13T060000Z_full"
pub const everest_reduced = "2027-05-14_everest_forecast_issued-2027-05-13T060000Z_reduced"
pub const unreadable = "- ESSENTIAL everest forecast for 2027-05-14: its files couldn't be read.\n"
pub const summit = "Summit wind 115 km/h\n"
pub const wind_files: List<Text> = ["summit.txt", "wind/300hpa.grib", "wind/upper/200hpa.grib"]
pub const clouds_full = "2027-05-14_everest_clouds_issued-2027-05-13T060000Z_full"
pub const two_charts: List<Text> = ["summit.txt", "wind/a.grib", "wind/b.grib"]

pub fn in_full(names: [Text] = wind_files) -> List<Sent> {
  [Sent { folder: everest_full, names: copy names }]
}

pub fn reduced_only(name: Str = "summit.txt") -> List<Sent> {
  [Sent { folder: everest_reduced, names: [name] }]
}

pub fn everest(full: Str = `["summit.txt", "wind/"]`, reduced: Str = `["summit.txt"]`) -> Text {
  """
    \{"place": "everest", "day": "2027-05-14", "issued": "2027-05-13T06:00:00Z",
     "essential": true, "full": {full}, "reduced": {reduced}}
    """
}

pub fn write_list(bundles: Str) { write_file("in/bundles.json", "\{\"bundles\": [{bundles}]}") }

// The list names the source's wind folder, and the outgoing folder starts empty.
pub fn with_wind_folder(scene: fn()) {
  files: [(Str, [u8])] = [
    ("in/summit.txt", summit),
    ("in/wind/300hpa.grib", "abc"),
    ("in/wind/upper/200hpa.grib", ""),
    ("in/wind/.DS_Store", "stray"),
    ("in/wind/.cache/index", "stray"),
    ("in/windward.txt", "stray"),
  ]
  with_files(files, () => {
    main_host()
      .edit_disk(disk => for path in ["in/wind/spare", "out"] { disk.folders[path] = true })
    write_list(everest())
    scene()
  })
}

pub fn charts(prefix: Str) -> List<Text> {
  List.filled_by(40, i => "wind/{prefix}{i.zero_pad(2)}.grib")
}

// The forecast has no reduced version, and its folder has forty charts.
pub fn with_forty_charts(scene: fn()) {
  with_wind_folder(() => {
    for name in wind_files[1..] { remove_file("in/{name}") }
    for name in charts("chart") { write_file("in/{name}", name) }
    write_list(everest(reduced: "null"))
    scene()
  })
}

pub fn clear_wind() {
  main_host().edit_disk(disk => {
    disk.files.retain((path, _) => not path.starts_with("in/wind/"))
    disk.folders.retain((path, _) => not path.starts_with("in/wind/"))
  })
}

pub fn clouds(full: Str) -> Text {
  """
    \{"place": "everest", "day": "2027-05-14", "topic": "clouds", "issued": "2027-05-13T06:00:00Z",
     "full": {full}}
    """
}

pub fn with_two_charts(scene: fn()) {
  with_wind_folder(() => {
    clear_wind()
    write_file("in/wind/a.grib", "abc")
    write_file("in/wind/b.grib", "def")
    scene()
  })
}

// The source has no snow.txt.
pub fn later_issue() -> Text {
  everest(`["snow.txt"]`, `["snow.txt"]`).replace("T06:", "T12:")
}
