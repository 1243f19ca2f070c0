// A source with an essential bundle for k2 and an optional one for lhotse, whose list names only
// files.
import server/scenarios { read_file }
import ../main { Sent, has_folder, note, with_files }

pub const k2_full = "2027-03-02_k2_forecast_issued-2027-03-01T060000Z_full"
pub const k2_reduced = "2027-03-02_k2_forecast_issued-2027-03-01T060000Z_reduced"
pub const k2_older = "2027-03-02_k2_forecast_issued-2027-02-28T060000Z_full"
pub const k2_later = "2027-03-02_k2_forecast_issued-2027-03-01T120000Z_full"
pub const lhotse = "2027-03-02_lhotse_forecast_issued-2027-03-01T060000Z_full"

pub const listing = """
  \{"bundles": [
    \{"place": "lhotse", "day": "2027-03-02", "issued": "2027-03-01T06:00:00Z", "full": ["sat.png"]},
    \{"place": "k2", "day": "2027-03-02", "issued": "2027-03-01T06:00:00Z", "essential": true,
     "full": ["k2.txt", "wind/500.grib"], "reduced": ["k2.txt"]}
  ]}
  """

pub fn grib() -> Text { List.filled_by(2000, i => "{i}").join(",") }  // This takes several pieces.

// The outgoing folder starts with yesterday's forecast for k2.
pub fn with_two_bundles(scene: fn()) {
  wind = grib()
  files: [(Str, [u8])] = [
    ("in/bundles.json", listing),
    ("in/k2.txt", "calm"),
    ("in/wind/500.grib", wind),
    ("in/sat.png", "clouds"),
    ("out/{k2_older}/a", "storm"),
    ("out/{k2_older}/b", "snow"),
  ]
  with_files(files, scene)
}

pub fn sent(folder: Str) -> Sent {
  if folder == k2_full { return Sent { folder, names: ["k2.txt", "wind/500.grib"] } }
  Sent { folder, names: [if folder == k2_reduced { "k2.txt" } else { "sat.png" }] }
}

pub fn both_in_full() -> List<Sent> { [sent(k2_full), sent(lhotse)] }

// Whatever has happened, each folder on show is whole, k2 has a forecast, and the note is true.
pub fn expect_rules_hold() {
  wind = grib()
  contents: [(Str, [(Str, Str)])] = [
    (k2_older, [("a", "storm"), ("b", "snow")]),
    (k2_full, [("k2.txt", "calm"), ("wind/500.grib", wind)]),
    (k2_reduced, [("k2.txt", "calm")]),
    (lhotse, [("sat.png", "clouds")]),
  ]
  for (folder, files) in contents {
    if not has_folder(folder) { continue }
    for (name, text) in files { expect read_file("out/{folder}/{name}") == text }
    if folder != k2_older { sent(folder).expect_right_checksums() }
  }

  has_todays_k2 = has_folder(k2_full) or has_folder(k2_reduced)
  expect has_todays_k2 or has_folder(k2_older)
  if note().contains("Bundles here") {
    if not has_todays_k2 { expect note().contains("- ESSENTIAL k2") }
    if not has_folder(lhotse) { expect note().contains("- lhotse") }
  }
}
