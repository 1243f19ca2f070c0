import ./samples { at_hour }

fn entry(place: Str, hour: Int, rest: Str = `"full": ["a"]`) -> Text {
  "\{\"place\": \"{place}\", \"day\": \"2027-03-02\", \"issued\": \"{at_hour(hour)}\", {rest}}"
}

fn parse_entries(entries: [Text]) -> List<Bundle> {
  parse("\{\"bundles\": [{entries.join(", ")}]}").to_send
}

test "essential bundles come first, then higher priorities, and ties keep their order" {
  bundles = parse_entries([
    entry("e", 6, `"full": ["a"], "priority": -1`),
    entry("c", 6, `"full": ["a"], "priority": 99`),
    entry("b", 6, `"full": ["a"], "essential": true`),
    entry("d", 6, `"full": ["a"], "priority": 99`),
    entry("a", 6, `"full": ["a"], "essential": true, "priority": 1`),
  ])
  expect bundles.map(bundle => bundle.place).join("") == "abcde"
}

test "the newest forecast of a subject takes the place of the others" {
  var entries: List<Text> = [
    entry("k2", 5, `"full": ["old"], "essential": true, "priority": 7`),
    entry("k2", 6, `"full": ["new"]`),
  ]
  if each(false, true) { entries.reverse() }

  [bundle] = parse_entries(entries) else panic("expected one bundle")
  expect bundle.issued == at_hour(6) and bundle.full.join("") == "new"
  expect bundle.essential and bundle.priority == 7
}

test "the newest forecast never borrows an older one's reduced version" {
  (rest, reduced) =
    each((`"full": ["new"], "reduced": ["brief"]`, "brief"), (`"full": ["new"]`, ""))
  var entries: List<Text> = [
    entry("k2", 4, `"full": ["oldest"]`),
    entry("k2", 5, `"full": ["old"], "reduced": ["stale"]`),
  ]
  if each(false, true) { entries.reverse() }
  entries.insert(each(0..=2), entry("k2", 6, rest))

  [bundle] = parse_entries(entries) else panic("expected one bundle")
  expect (bundle.reduced?.join("") else "") == reduced
}

test "topics are kept apart" {
  expect parse_entries([entry("k2", 5), entry("k2", 6, `"full": ["a"], "topic": "wind"`)]).size == 2
}

expect parse_entries([]).is_empty()
expect parse_entries([entry("k2", 5), entry("k2", 6), entry("k2", 5)]) fails ListedTwice { .. }
expect parse_entries([entry("K2", 5)]) fails json.Error { path: "bundles[0].place", .. }

test "mistakes are refused" {
  expect parse_entries([
    entry(
      "k2",
      6,
      each(
        `"full": []`,
        `"full": ["a"], "reduced": []`,
        `"full": ["a", "a"]`,
        `"full": ["a", "A"]`,
        `"full": ["../a"]`,
        `"full": ["/a"]`,
        `"full": ["/"]`,
        `"full": ["./"]`,
        `"full": ["../a/"]`,
        `"full": ["a//"]`,
        `"full": ["a/", "a/"]`,
        `"full": ["a/", "A/"]`,
        `"full": ["a\u0000"]`,
        `"reduced": ["a"]`,
        `"full": ["a"], "esential": true`,
      ),
    ),
  ]) fails json.Error { .. }
}

expect parse_entries([entry("k2", 6, `"full": ["a/", "a/b/", "a/c", "a", ".d/"]`)]).size == 1

test "the checksums' name is refused at a bundle's top, in any letter case, and only there" {
  name = each("SHA256SUMS.txt", "sha256sums.TXT", "Sha256sums.txt/a", "sha256sums.txt/")
  rest = each(`"full": ["a", "NAME"]`, `"full": ["a"], "reduced": ["NAME"]`)
  expect parse_entries([entry("k2", 6, rest.replace("NAME", name))]) fails json.Error { .. }
  expect parse_entries([entry("k2", 6, rest.replace("NAME", "wind/{name}"))]).size == 1
}

fn issued_at(time: Str) -> Text { entry("k2", 6).replace("{at_hour(6)}", time) }

test "an issue time is refused unless a folder's name can hold it" {
  outside = each("9999-12-31T23:59:59-05:00", "0000-01-01T00:00:00+05:45")
  expect parse_entries([issued_at(outside)]) fails json.Error { path: "bundles[0].issued", .. }

  inside = each(
    "9999-12-31T23:59:59.999Z",
    "9999-12-31T23:59:59.999999Z",
    "0000-01-01T00:00:00Z",
    "2016-12-31T23:59:60Z",
  )
  edition = parse_entries([issued_at(inside)])[0].edition(:full)
  expect Edition.from_folder_name(edition.folder_name()) == edition
}
