import ./samples { edition }

expect edition("k2", 6, :full).folder_name()
  == "2027-03-02_k2_forecast_issued-2027-03-01T060000Z_full"

test "a folder's name reads back as its edition" (day: time.Date, micros: u32, version: Version) {
  written = Edition {
    subject: Subject { place: "south-col", day, topic: "wind-500" },
    issued: day.start_of_day() + 1us * micros,
    version,
  }

  expect Edition.from_folder_name(written.folder_name()) == written
}

test "other names aren't taken for forecasts" {
  expect Edition.from_folder_name(
    each(
      "",
      "NOTE.txt",
      "2027-03-02_k2_forecast_issued-2027-03-01T060000Z_full copy",
      "2027-03-02_K2_forecast_issued-2027-03-01T060000Z_full",
      "2027-03-02_k2_forecast_issued-2027-03-01T060000.0Z_full",
      "2027-02-30_k2_forecast_issued-2027-03-01T060000Z_full",
      "2027-03-02_k2_forecast_issued-today_full",
    )
  ) is none
}

test "the newer forecast wins, and then the fuller one" {
  expect edition("k2", 7, :reduced).supersedes(edition("k2", 6, :full))
  expect edition("k2", 6, :full).supersedes(edition("k2", 6, :reduced))
  expect not edition("k2", 6, :full).supersedes(edition("k2", 7, :reduced))
  expect not edition("k2", 6, :full).supersedes(edition("k2", 6, :full))
  expect not edition("k2", 7, :full).supersedes(edition("lhotse", 6, :full))
}
