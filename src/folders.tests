import file_details
import sha256
import system { FakeDisk }
import unix
import ./checksums { Entry }
import ./samples { edition }

fn disk_with_sources() -> FakeDisk {
  var disk = FakeDisk.new()
  disk.files["in/a"] = List.filled(6000, u8('a'))
  disk.files["in/maps/b"] = []
  disk.files["out/theirs.txt"] = []
  disk
}

with Fs, Disk, FileInfo, FileControl = disk_with_sources()

fn draft() -> Edition { edition("k2", 6, :full) }

// The list gives those entries for the draft's edition, and nothing for any other.
fn opened(entries: Files? = none) -> Folders {
  var listed = Map<Edition, Files>()
  if entries is some(names) { listed[draft()] = names }
  var folders = Folders.new("in", "out", listed)
  folders.list_sources(draft())
  folders.open()
  folders
}

fn two_files() -> List<SourceFile> { Folders.new("in", "out").source_files(["a", "maps/b"]) }

const checksums_size = 152  // for those two files

fn Folders.copy_all(edit self, draft: Edition, files: [SourceFile]) {
  for file in files { @copy_piece(draft, file, 0, file.stat.size) }
  @add_checksums(draft, files, 0, checksums_size)
}

test "a draft appears only once it's whole, and can be retired" {
  var (folders, files) = (opened(), two_files())
  folders.copy_piece(draft(), files[0], 0, 4096)
  folders.copy_piece(draft(), files[1], 0, 0)
  expect folders.publish(draft(), files, is_damaged: false) fails :draft_lost
  folders.copy_piece(draft(), files[0], 4096, 1904)
  expect folders.publish(draft(), files, is_damaged: false) fails :draft_lost
  folders.add_checksums(draft(), files, 0, 100)
  expect folders.publish(draft(), files, is_damaged: false) fails :draft_lost
  folders.add_checksums(draft(), files, 100, checksums_size - 100)
  expect folders.list().is_empty()

  for _ in 0..2 { folders.publish(draft(), files, is_damaged: false) }
  expect folders.list() == [draft()]
  expect io.read("out/{draft().folder_name()}/a") == io.read("in/a")

  folders.retire(draft())
  folders.close()
  expect io.list_names("out").join(" ") == "theirs.txt"
}

test "a bundle with the longest name that a folder can have can be replaced and retired too" {
  longest = edition("a".repeat(204), 6, :full)
  expect longest.folder_name().size == 255
  Disk.supports_swaps = false
  if each(true, false) { io.make_folders("out/{longest.folder_name()}") }
  var (folders, files) = (opened(), two_files())
  folders.copy_all(longest, files)
  folders.publish(longest, files, is_damaged: false)
  folders.retire(longest)
  expect folders.list().is_empty()
}

// The draft is ready, and its name is taken by a folder that has those files.
fn ready_to_replace(names: [Str]) -> (Folders, List<SourceFile>) {
  Disk.supports_swaps = each(true, false)
  for name in names { Disk.files["out/{draft().folder_name()}/{name}"] = [] }
  var (folders, files) = (opened(), two_files())
  _ = folders.list()
  folders.copy_all(draft(), files)
  (folders, files)
}

fn expect_delivered() {
  bundle: Path = "out/{draft().folder_name()}"
  expect io.list_names(bundle).join(" ") == "SHA256SUMS.txt a maps"
  expect io.read("{bundle}/a") == io.read("in/a")
  expect checksums.decode(io.read("{bundle}/SHA256SUMS.txt")) == [
    Entry { name: "a", digest: sha256.sha256(io.read("in/a")) },
    Entry { name: "maps/b", digest: sha256.sha256("") },
  ]
}

test "a draft replaces an incomplete folder, and frees its room" {
  var (folders, files) = ready_to_replace(["a", "theirs"])
  folders.publish(draft(), files, is_damaged: false)
  expect_delivered()
  expect io.list_names("out/{folders.work.name}").is_empty()
}

test "a draft doesn't replace a whole folder" {
  var (folders, files) = ready_to_replace(["a", "maps/b"])
  expect folders.publish(draft(), files, is_damaged: false) fails :destination(e)
    and e.reason is :exists
  expect io.read("out/{draft().folder_name()}/a").is_empty()
}

test "after a replacement has failed, the next try or a listing makes it safe" {
  var (folders, files) = ready_to_replace(["a", "theirs"])
  Disk.failing_changes = [each(0..10)]
  folders.publish(draft(), files, is_damaged: false) catch _ {
    if each(true, false) {
      folders.publish(draft(), files, is_damaged: false)
    } else if folders.list().is_empty() or io.exists("out/{draft().folder_name()}/theirs") {
      return
    }
  }

  Disk.restart(each(0..10))
  expect_delivered()
}

// The draft is ready, and its name is taken by a copy that only differs in one file's bytes.
fn ready_to_mend() -> (Folders, List<SourceFile>) {
  var (folders, files) = ready_to_replace(["maps/b"])
  bundle = "out/{draft().folder_name()}"
  Disk.files["{bundle}/a"] = List.filled(6000, u8('b'))
  Disk.files["{bundle}/SHA256SUMS.txt"] =
    io.read("out/{folders.work.name}/{draft().folder_name()}/SHA256SUMS.txt")
  (folders, files)
}

test "a draft replaces a damaged folder, and frees its room" {
  var (folders, files) = ready_to_mend()
  folders.publish(draft(), files, is_damaged: true)
  expect_delivered()
  expect io.list_names("out/{folders.work.name}").is_empty()
}

test "wherever its replacement fails, the next try doesn't bring a damaged folder back" {
  var (folders, files) = ready_to_mend()
  failing = each(0..100)
  Disk.failing_calls = [failing]
  folders.publish(draft(), files, is_damaged: true) catch _ {}
  if failing == 99 { expect Disk.failing_calls.size == 1 }  // No call was left out.

  Disk.failing_calls.clear()
  folders.publish(draft(), files, is_damaged: true)
  Disk.restart(each(0..3))
  expect_delivered()
}

test "after a replacement has failed, a look tells this run's copy from the damaged one" {
  var (folders, files) = ready_to_mend()
  Disk.failing_changes = [each(0..10)]
  folders.publish(draft(), files, is_damaged: true) catch _ {}
  expect folders.look(draft()) == match Disk.files.get("out/{draft().folder_name()}/a") {
    none => Look.incomplete
    some(bytes) => if bytes[0] == 'a' { :written } else { :with_checksums }
  }
}

test "a draft that can't be told from the damaged folder, or has gone, is copied again" {
  var (folders, files) = ready_to_mend()
  Disk.failing_changes = [each(0..6)]
  expect folders.publish(draft(), files, is_damaged: true) fails :destination(_)
  if each(true, false) {
    drafts.change_stamp(edit folders.drafts, draft())
  } else {
    folders.discard(draft())

    // It had moved.
    if Disk.files.get("out/{draft().folder_name()}/a") == io.read("in/a") { return }
  }

  expect folders.publish(draft(), files, is_damaged: true) fails :draft_lost
  folders.copy_all(draft(), files)
  folders.publish(draft(), files, is_damaged: true)
  expect_delivered()
}

test "a bundle doesn't appear if the storage has taken two of its names for one" {
  Disk.ignores_case = true
  var folders = opened()
  composed = folders.source_files(["a"])[0]

  // The source tells the two spellings of the accent apart, which this disk doesn't.
  files = ["caf\u{e9}", "cafe\u{301}"].map(name => SourceFile { ..composed, name })
  for index, file in files {
    path = "{folders.work.draft_path(draft())}/{file.name}"
    write_piece(folders.work.open_outgoing(), path, 0, List.filled(6000, u8(index)))
  }

  text = checksums.encode(files.map(file => Entry { name: file.name, digest: [0; 32] }))
  write_piece(
    folders.work.open_outgoing(),
    "{folders.work.draft_path(draft())}/SHA256SUMS.txt",
    0,
    text,
  )
  expect folders.publish(draft(), files[..], is_damaged: false) fails :destination(e)
    and e.reason is :exists
  expect folders.list().is_empty()
}

test "a piece whose sync failed is saved by the next try" {
  var (folders, files) = (opened(), two_files())
  folders.copy_piece(draft(), files[1], 0, 0)
  folders.copy_piece(draft(), files[0], 0, 4096)
  Disk.failing_syncs = 1
  expect folders.copy_piece(draft(), files[0], 4096, 1904) fails :destination(_)
  folders.copy_piece(draft(), files[0], 4096, 1904)
  folders.add_checksums(draft(), files, 0, checksums_size)
  folders.publish(draft(), files, is_damaged: false)

  Disk.restart(each(0..10))
  expect_delivered()
  expect io.exists("out/{draft().folder_name()}/maps/b")
}

test "a listing makes a move safe if it doesn't know it to be, and otherwise takes no sync" {
  var (folders, files) = (opened(), two_files())
  _ = folders.list()
  folders.copy_all(draft(), files)
  if each(true, false) {
    folders.publish(draft(), files, is_damaged: false)
    Disk.failing_syncs = 1
  } else {
    io.Folder.open_to_edit("out").make_folders(draft().folder_name(), durable: false)
  }

  expect folders.list() == [draft()]
  Disk.restart(each(0..10))
  expect io.exists("out/{draft().folder_name()}")
}

test "the room that's reported is the disk's, and retiring a bundle frees its share" {
  var (folders, files) = (opened(), two_files())
  Disk.free_bytes = 10_000
  folders.copy_all(draft(), files)
  folders.publish(draft(), files, is_damaged: false)
  expect folders.free_space() == 4000 - checksums_size
  folders.retire(draft())
  expect folders.free_space() == 10_000

  Disk.free_bytes = 0
  expect folders.free_space() is none
}

test "a piece isn't saved if closing its file fails, which is where a network mount may tell" {
  var (folders, files) = (opened(), two_files())
  Disk.close.answer_next(:failed(:other))
  expect folders.copy_piece(draft(), files[0], 0, 4096) fails :destination(_)
}

fn Folders.open_and_clear(edit self) {
  @open()
  while @has_leftovers() { @clear_leftovers() }
}

// These are the ways in which a retired bundle's files may come to be deleted.
type Sequel = retry | close | next_run

test "after a removal has failed, no power cut brings back part of the bundle" {
  var (folders, files) = (opened(), two_files())
  folders.copy_all(draft(), files)
  folders.publish(draft(), files, is_damaged: false)
  Disk.failing_changes = [each(0..4)]
  expect folders.retire(draft()) fails :destination(_)

  Disk.power_loss_after = each(0..12)
  match each(Sequel.all) {
    :retry => folders.retire(draft()) catch _ {}
    :close => folders.close() catch _ {}
    :next_run => {
      folders.lock = none
      var next = Folders.new("in", "out")
      next.open_and_clear() catch _ {}
    }
  }

  Disk.restart(each(0..10))
  bundle: Path = "out/{draft().folder_name()}"
  if io.exists(bundle) {
    expect io.read("{bundle}/a") == io.read("in/a") and io.exists("{bundle}/maps/b")
  }
}

test "after a replacement has failed, no power cut brings back part of a damaged folder" {
  var (folders, files) = ready_to_mend()
  Disk.failing_changes = [each(3..8)]
  folders.publish(draft(), files, is_damaged: true) catch _ {}

  Disk.power_loss_after = each(0..12)
  match each(Sequel.all) {
    :retry => folders.discard(draft()) catch _ {}
    :close => folders.close() catch _ {}
    :next_run => {
      folders.lock = none
      var next = Folders.new("in", "out")
      next.open_and_clear() catch _ {}
    }
  }

  Disk.restart(each(0..5))
  bundle: Path = "out/{draft().folder_name()}"
  if Disk.supports_swaps or io.exists(bundle) {
    expect io.list_names(bundle).join(" ") == "SHA256SUMS.txt a maps"
  }
}

test "a probe takes up no room afterward" {
  var folders = opened()
  folders.probe(4096)
  expect io.list_names("out/{folders.work.name}").is_empty()
}

test "a probe really writes its bytes, and syncs them" {
  var folders = opened()
  Disk.free_bytes = 4095
  expect folders.probe(4096) fails :destination(e) and e.reason is :full

  Disk.free_bytes = 4096
  folders.probe(4096)
  Disk.failing_syncs = 1
  expect folders.probe(4096) fails :destination(_)
}

test "only a folder is taken for a bundle, and what else has its name is left alone" {
  path: Path = "out/{draft().folder_name()}"
  io.make_folders("out/elsewhere")
  if each(true, false) {
    io.save(path, "theirs")
  } else {
    file_details.make_symlink("elsewhere", path)
  }

  before = io.stat_no_follow(path)

  var (folders, files) = (opened(), two_files())
  expect folders.list().is_empty()
  folders.copy_all(draft(), files)
  expect folders.publish(draft(), files, is_damaged: false) fails :destination(e)
    and e.reason is :exists
  expect io.stat_no_follow(path) == before
}

test "where a listing doesn't say which entries are folders, they're looked up" {
  names = List.filled_by(3, hour => edition("k2", hour, :full).folder_name())
  io.make_folders("out/{names[0]}")
  io.save("out/{names[1]}", "theirs")
  var folders = opened()
  FileInfo.read_folder.answer_next(:ok(names.map(name => unix.Entry {
    name: copy name.bytes,
    kind: :unknown,
  })))

  expect folders.list() == [edition("k2", 0, :full)]
}

test "a folder is whole if it has each listed name as a file, whatever is in it" {
  (folders, path) = (opened(["a", "maps/b"]), "out/{draft().folder_name()}")
  expect folders.look(draft()) is :incomplete
  for name in ["a", "b"] { Disk.files["{path}/{name}"] = [] }
  expect folders.look(draft()) is :incomplete

  bundle: Path = "out/{draft().folder_name()}"
  match each(0..4) {
    0 => io.make_folders("{bundle}/maps/b")
    1 => io.save("{bundle}/maps", "a file")
    2 => file_details.make_symlink(".", "{bundle}/maps")
    else => {
      Disk.files["{path}/maps/b"] = []
      expect folders.look(draft()) is :without_checksums
      return
    }
  }

  expect folders.look(draft()) is :incomplete
}

test "a folder that isn't listed is whole if it holds a file at any depth" {
  (folders, other) =
    (opened(["a", "maps/b"]), each(edition("k2", 7, :full), edition("k2", 6, :reduced)))
  expect folders.look(other) is :incomplete

  bundle: Path = "out/{other.folder_name()}"
  for name in ["a", "b", "c"] { io.make_folders("{bundle}/{name}/deep") }
  file_details.make_symlink("../theirs.txt", "{bundle}/link")
  expect folders.look(other) is :incomplete

  Disk.files["out/{other.folder_name()}/{each("", "a/", "b/deep/", "c/deep/")}.hidden"] = []
  expect folders.look(other) is :without_checksums
}

test "if the source has no such folder, a delivered one only needs some file below that name" {
  (folders, path) = (opened(["a", "snow/"]), "out/{draft().folder_name()}")
  for name in ["a", "other/b"] { Disk.files["{path}/{name}"] = [] }
  bundle: Path = "out/{draft().folder_name()}"
  match each(0..5) {
    0 => {}
    1 => io.make_folders("{bundle}/snow/deep")
    2 => io.save("{bundle}/snow", "a file")
    3 => file_details.make_symlink("other", "{bundle}/snow")
    else => {
      Disk.files["{path}/snow/{each("b", "deep/b", "SHA256SUMS.txt")}"] = []
      expect folders.look(draft()) is :without_checksums
      io.remove("{bundle}/a")
    }
  }

  expect folders.look(draft()) is :incomplete
}

// A run copies the bundle again if it couldn't look into the folder.
test "no draft replaces a sound delivery, whatever files the draft has" {
  var first = opened(["a", "maps/"])
  sent = first.source_files(["a", "maps/"])
  first.copy_all(draft(), sent)
  first.publish(draft(), sent, is_damaged: false)
  first.lock = none

  io.rename("in/maps/b", "in/maps/c")
  var second = opened(["a", "maps/"])
  files = second.source_files(["a", "maps/"])
  second.copy_all(draft(), files)
  for _ in 0..2 {
    expect second.publish(draft(), files, is_damaged: false) fails :destination(e)
      and e.reason is :exists
  }

  expect_delivered()
}

test "checksums alone don't make a folder whole" {
  (folders, other) = (opened(["a", "maps/b"]), edition("k2", 7, :full))
  Disk.files["out/{other.folder_name()}/SHA256SUMS.txt"] = []
  expect folders.look(other) is :incomplete

  Disk.files["out/{other.folder_name()}/wind/SHA256SUMS.txt"] = []
  expect folders.look(other) is :with_checksums
}

test "the checksums are of the source's bytes, whatever the storage has made of them" {
  var (folders, files) = (opened(), two_files())
  for file in files { folders.copy_piece(draft(), file, 0, file.stat.size) }
  path = "out/{folders.work.draft_path(draft())}"
  Disk.write_file("{path}/a", List.filled(6000, u8('b')))
  folders.add_checksums(draft(), files, 0, checksums_size)
  expect checksums.decode(Disk.files["{path}/SHA256SUMS.txt"])?.first()?.digest
    == sha256.sha256(io.read("in/a"))
}

test "only a regular file that isn't behind a link is read back" {
  io.make_folders("out/bundle/folder")
  io.save("out/bundle/folder/a", "abcde")
  file_details.make_symlink("folder/a", "out/bundle/link")
  file_details.make_symlink("folder", "out/bundle/way")
  (name, at, expected) = each(
    ("folder/a", 0, Answer.piece(copy "abc".bytes, 5)),
    ("folder/a", 3, Answer.piece(copy "de".bytes, 5)),
    ("folder/a", 9, Answer.piece([], 5)),
    (each("b", "folder/a/b", "b".repeat(300)), 0, Answer.missing),
    (each("folder", "link", "way/a"), 0, Answer.not_file),
  )
  request = Request { name, at, max_size: 3 }
  expect delivered.answer(io.Folder.open_to_read("out"), "bundle", request) == expected
}

test "a file isn't taken to be missing from storage that has been unmounted" {
  var folders = opened()
  request = Request { name: "a", at: 0, max_size: 1 }
  expect folders.read(draft(), request) is :missing
  io.rename("out", "unplugged")
  io.make_folders("out")
  expect folders.read(draft(), request) fails :destination(_)
}

test "a look that fails isn't taken for an answer" {
  (folders, looked_at) = (opened(["a", "maps/b"]), each(draft(), edition("k2", 7, :full)))
  for name in ["a", "maps/b"] { Disk.files["out/{looked_at.folder_name()}/{name}"] = [] }
  Disk.files["out/{looked_at.folder_name()}/SHA256SUMS.txt"] = []
  Disk.failing_calls = [each(0..24)]
  look = folders.look(looked_at) catch :destination(_) { return }
  expect look is :with_checksums
}

test "a listing that fails isn't taken for an empty folder" {
  var folders = opened()
  FileInfo.read_folder.answer_next(:failed(:other))
  expect folders.list() fails :destination(_)
}

test "a source is refused if it's a folder, or a link that leads out of the source folder" {
  file_details.make_symlink("a", "in/inside")
  file_details.make_symlink("../out/theirs.txt", "in/outside")
  var folders = opened()
  expect folders.source_files(["inside"])[0].stat.size == 6000
  expect folders.source_files([each("outside", "maps")]) fails :source(_)
}

fn names_for(entries: Files) -> Text {
  opened(entries).source_files(entries).map(file => file.name).join(" ")
}

test "a link in a listed folder is treated as if it had been named" {
  file_details.make_symlink("../a", "in/maps/latest")
  file_details.make_symlink("../../out", "in/maps/.hidden")
  expect opened(["maps/"]).source_files(["maps/"]).map(file => (file.name, file.stat.size))
    == [("maps/b", 0), ("maps/latest", 6000)]

  io.make_folders("other")
  target: Path = each("../../out/theirs.txt", "../../other", "/here/out/theirs.txt", ".", "nowhere")
  file_details.make_symlink(target, "in/maps/link")
  expect names_for(["maps/"]) fails :source(_)
}

test "a listed folder may be a link, unless that leads out of the source folder" {
  file_details.make_symlink("maps", "in/inside")
  io.make_folders("other")
  file_details.make_symlink("../other", "in/outside")
  file_details.make_symlink("..", "in/up")
  expect names_for(["inside/"]) == "inside/b"
  expect opened([each("outside/", "up/", "up/other/")]).source.contents.values() is [:failed(e)]
    and e.reason is :denied
}

test "a subfolder that can't be listed costs the version, unless it's hidden" {
  for name in [".cache", "deep"] { Disk.files["in/maps/{name}/c"] = [] }
  Disk.denied = ["in/maps/.cache"]
  expect names_for(["maps/"]) == "maps/b maps/deep/c"
  Disk.denied = ["in/maps/deep"]
  expect names_for(["maps/"]) fails :source(_)
}

test "a listed folder stands for the files that it had when the run began" {
  var folders = opened(["maps/"])
  Disk.files["in/maps/late"] = []
  folders.list_sources(draft())
  expect folders.source_files(["maps/"]).map(file => file.name).join(" ") == "maps/b"

  io.remove("in/maps/b")
  expect folders.source_files(["maps/"]) fails :source(_)
}

test "a listed folder has nothing of the outgoing one, however that's reached" {
  outgoing: Path = each("in/maps/out", "in/maps/deep/out", "in/out", "out")
  io.make_folders("{outgoing}/sent")
  for name in ["NOTE.txt", "sent/a"] { io.Folder.open_to_edit(outgoing).save(name, "sent") }
  real = system.any_path(io.real_path(outgoing))
  file_details.make_symlink(real, "way")
  file_details.make_symlink("{real}/sent", "in/sent")
  if each(false, true) {
    file_details.make_symlink(real, "in/maps/to-folder")
    if io.is_within(outgoing, "in") {
      file_details.make_symlink("{real}/NOTE.txt", "in/maps/to-file")
    }
  }

  listed: Map<Edition, Files> = Map.of_pairs([(draft(), ["maps/", "sent/"])])
  var folders = Folders.new("in", if each(false, true) { "way" } else { outgoing }, listed)
  folders.list_sources(draft())
  folders.open()
  expect folders.source_files(["maps/"]).map(file => file.name).join(" ") == "maps/b"
  expect folders.source_files(["sent/"]) fails :source(_)
}

table Part | text: Str {
  plain    | "w"
  longer   | "w.x"
  hidden   | ".w"
}

type Parts = List<Part> where 1 <= it.size <= 3

fn path_of(parts: Parts) -> Text { parts.map(part => copy part.text).join("/") }

test "the entries stand for what the rule says, in any tree" (
  tree: [(Parts, Bool); 8],
  listed: [Parts; 2],
) {
  paths = tree.map(((parts, is_hidden)) => "{path_of(parts)}/{if is_hidden { ".f" } else { "f" }}")
  for path in paths { Disk.files["in/{path}"] = [] }

  var entries: List<SourceName> = [paths[0]]
  for parts in listed { entries.push_unique("{path_of(parts)}/") }
  covered = entries[1..].map(entry => {
    paths.filter(path => path.strip_prefix(entry) is some(rest) and not "/{rest}".contains("/."))
  })

  if covered.any(names => names.is_empty()) {
    expect names_for(entries) fails :source(_)
  } else {
    expected = Set.of(paths[..1] + covered.flat_map(names => names)).keys().sorted()
    expect names_for(entries).split(' ').list().sorted().join(" ") == expected.join(" ")
  }
}

// The move, the new work folder's own two and the removal take five changes.
test "a leftover that won't go doesn't stop the run, and the next run clears it" {
  Disk.files["out/.unfinished-0123abcd/a"] = []
  Disk.failing_changes = [each(0, 3, 4)]
  for _ in 0..2 {
    var folders = Folders.new("in", "out")
    folders.open_and_clear()
    expect Disk.failing_changes.is_empty()
    folders.close()
  }

  expect io.list_names("out").join(" ") == "theirs.txt"
}

test "a piece is never added after a gap" {
  var (folders, files) = (opened(), two_files())
  folders.copy_piece(draft(), files[0], 0, 4096)
  folders.discard(draft())
  expect folders.copy_piece(draft(), files[0], 4096, 1904) fails :draft_lost
}

test "a source that's replaced isn't mixed with the old one" {
  var (folders, files) = (opened(), two_files())
  folders.copy_piece(draft(), files[0], 0, 4096)
  io.save("in/a", List.filled(each(6000, 5000, 7000), u8('b')))
  expect folders.copy_piece(draft(), files[0], 4096, 1904) fails :source(e) and e.reason is :changed
}

test "nothing is written under storage that has been unmounted" {
  var (folders, files) = (opened(), two_files())
  io.rename("out", "unplugged")
  io.make_folders("out")
  expect folders.copy_piece(draft(), files[0], 0, 4096) fails :destination(_)
  expect io.list_names("out").is_empty()
}

test "a second run is kept out, and later clears what the first one left" {
  var second = Folders.new("in", "out")
  var (first, files) = (opened(), two_files())
  first.copy_piece(draft(), files[0], 0, 4096)
  expect second.open() fails :destination(e) and e.reason is :busy

  first.lock = none  // The first run is killed.
  second.open_and_clear()
  second.close()
  expect io.list_names("out").join(" ") == "theirs.txt"
}

test "a run that no lock keeps out stops the earlier one, without removing anything yet" {
  Disk.has_flock = false
  var (first, files) = (opened(), two_files())
  first.copy_all(draft(), files)
  second = opened()
  expect first.publish(draft(), files, is_damaged: false) fails :destination(_)
  expect second.has_leftovers() and Disk.files.any((path, _) => path.ends_with("_full/maps/b"))
}

test "leftovers of any shape are cleared, and nothing that a link in them leads to" {
  for path in ["-file", "-0/a", "-0/deep/er/b", "-0123abcd-4/c"] {
    Disk.files["out/.unfinished{path}"] = []
  }

  file_details.make_symlink("../in", "out/.unfinished-link")
  file_details.make_symlink("../../in", "out/.unfinished-0/link")
  var folders = Folders.new("in", "out")
  folders.open_and_clear()
  folders.close()
  expect io.list_names("out").join(" ") == "theirs.txt" and io.exists("in/maps/b")
}

test "storage that has no locks can still be used" {
  Disk.has_flock = false
  var folders = opened()
  expect folders.list().is_empty()
}

test "a file that two versions have is held to the first look at it" {
  reduced = edition("k2", 6, :reduced)
  var folders =
    Folders.new("in", "out", Map.of_pairs([(reduced, ["a"]), (draft(), ["a", "maps/"])]))
  folders.stat_sources(reduced)
  io.save("in/a", "later")
  folders.stat_sources(draft())
  folders.open()
  expect folders.copy_piece(draft(), folders.source_files(["a", "maps/"])[0], 0, 5) fails :source(e)
    and e.reason is :changed
}

test "a file that's looked at late isn't taken from another day's folder" {
  var folders = opened(["a"])
  io.rename("in", "yesterday")
  Disk.files["in/a"] = []
  expect folders.stat_sources(draft()) fails :source(e) and e.reason is :changed
}

test "a file that was missing at the first look isn't sent if it comes later" {
  var folders = opened(["a", "late"])
  expect folders.stat_sources(draft()) fails :source(_)
  Disk.files["in/late"] = []
  expect folders.stat_sources(draft()) fails :source(e) and e.reason is :missing
}

test "a file has changed if a link to another has been put in its place, unless that leads nowhere" {
  var (folders, files) = (opened(), two_files())
  folders.copy_all(draft(), files)
  io.rename("in/a", "in/moved")
  (target, is_changed): (Path, Bool) =
    each((each<Path>("maps/b", "../out/theirs.txt"), true), (each<Path>("moved", "nowhere"), false))
  file_details.make_symlink(target, "in/a")
  if is_changed {
    expect folders.publish(draft(), files, is_damaged: false) fails :source(e)
      and e.reason is :changed
  } else {
    folders.publish(draft(), files, is_damaged: false)
  }

  expect folders.list().is_empty() == is_changed
}
