type Files = Map<Text, List<u8>>

// The files are named f0, f1 and so on.
fn folder_of(contents: [List<u8>]) -> Files {
  entries =
    List.filled_by(contents.size, i => Entry { name: "f{i}", digest: sha256.sha256(contents[i]) })
  var files = Map.of_pairs(List.filled_by(contents.size, i => ("f{i}", contents[i])))
  files[checksums_name] = checksums.encode(entries)
  files
}

fn answer(files: Files, request: Request) -> Answer {
  contents = files.get(request.name) else return :missing
  :piece(copy contents[request.at..].first_items(request.max_size), contents.size)
}

fn finding_by(piece_size: Size, read: fn(Request) -> Answer) -> Finding {
  var reading = Reading.new()
  loop {
    if reading.advance(piece_size, request => read(request)) is some(finding) { return finding }
  }
}

type PieceSize = Int where 1 <= it <= 100

test "a folder is right just when every file is as it was, and else the first bad one is named" (
  contents: [List<u8>; 3],
  changes: [List<u8>??; 3],
  piece_size: PieceSize,
) {
  var files = folder_of(contents), expected = Finding.right
  for i, change in reverse changes {
    later = change else continue
    if later is some(bytes) { files["f{i}"] = bytes } else { _ = files.swap_remove("f{i}") }
    if later != contents[i] { expected = :damaged("f{i}") }
  }

  expect finding_by(piece_size, request => answer(files, request)) == expected
}

test "no changed bit in the checksums goes unnoticed" {
  sound = folder_of([[1], []])
  for at in 0..sound[checksums_name].size {
    for bit in 0..8 {
      var files = copy sound
      files[checksums_name][at] ^= u8(1 << bit)
      expect finding_by(50, request => answer(files, request)) is :damaged(_)
    }
  }
}

test "a file is unreadable once three tries in a row have failed" {
  files = folder_of([[1, 2, 3]])
  var calls = 0
  failures = each(2, 3)
  finding = finding_by(1, request => {
    if request.name != "f0" { return answer(files, request) }
    calls += 1
    if calls % (failures + 1) == 0 { answer(files, request) } else { :failed(:other) }
  })

  expect finding == if failures == 2 { Finding.right } else { :unreadable("f0") }
}

test "a huge file under the checksums' name isn't read to its end" {
  piece = each(concat(["# files: 1\n", [u8(0)]]), concat(["Summit wind"]))
  expect finding_by(20, _ => :piece(piece, 1 << 50)) == :damaged(checksums_name)
}
