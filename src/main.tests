// The tests in command_tests/ run the real main on a simulated machine. This has what they share:
// ways to run it, and to see what it has left.
import codec
import sha256
import server/scenarios { CommandResult, main_host, read_file, run_command }

pub const ignore = "IGNORE THESE FOLDERS IF THEY ARE HERE\n"
pub const command = "in out --within 1m"

pub fn with_files(files: [(Str, [u8])], scene: fn()) {
  scenarios.run(main, autostart: false, files: files, scene)
}

// Returns the path of every file below the outgoing folder.
pub fn outgoing() -> List<Text> {
  paths = main_host().edit_disk(disk => disk.files.keys())
  paths.filter_map(path => path.strip_prefix("out/").map(name => copy name)).sorted()
}

// Returns the folders at the top of the outgoing folder, with or without files in them.
pub fn outgoing_folders() -> List<Text> {
  paths = main_host().edit_disk(disk => disk.folders.keys())
  names = paths.filter_map(path => path.strip_prefix("out/").map(name => copy name))
  names.filter(name => not name.has('/')).sorted()
}

pub fn note() -> Text { read_file("out/NOTE.txt") else "" }

// A folder that a run has sent, and the source's files that it should have.
pub data Sent { folder: Text, names: List<Text> }

pub fn Sent.paths(self) -> List<Text> {
  (@names + ["SHA256SUMS.txt"]).sorted().map(name => "{@folder}/{name}")
}

pub fn Sent.expect_right_checksums(self) {
  lines = @names.sorted().map(name => {
    "{codec.hex(sha256.sha256(read_file("out/{@folder}/{name}") else ""))}  {name}\n"
  })

  expect read_file("out/{@folder}/SHA256SUMS.txt") == "# files: {@names.size}\n{lines.join("")}"
}

// Those folders and the note are all there is, and each has just its files.
pub fn expect_just(expected: [Sent]) {
  expect outgoing_folders() == expected.map(it => it.folder)
  expect outgoing() == expected.flat_map(it => it.paths()) + ["NOTE.txt"]
  for it in expected {
    it.expect_right_checksums()
    for name in it.names {
      expect read_file("out/{it.folder}/{name}") == read_file("in/{name}")
    }
  }

  lines = expected.map(it => "{it.folder}: ok.\n") + ["{expected.size} of {expected.size} ok.\n"]
  expect check() == CommandResult { exit_code: 0, stdout: lines.join("") }
}

// The note also says that nothing was omitted, and then just `ignored`.
pub fn expect_delivered(expected: [Sent], ignored: Str = "") {
  expect_just(expected)
  count = expected.size
  expect note().ends_with("Bundles here: {count} of {count}. Nothing was omitted.\n{ignored}")
}

pub fn check() -> CommandResult {
  changes = main_host().edit_disk(disk => disk.changes_tried)
  result = run_command("--check out")
  expect main_host().edit_disk(disk => disk.changes_tried) == changes
  result
}

pub fn has_folder(name: Str) -> Bool { main_host().edit_disk(disk => disk.is_folder("out/{name}")) }

pub fn run_briefly() -> CommandResult { run_command("in out --within 10s") }

pub fn expect_nothing_is_copied() {
  result = run_briefly()
  expect result.exit_code == 0 and not result.stdout.contains("copying")
}
