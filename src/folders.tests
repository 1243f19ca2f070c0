// This has the tests of the lock, the listing, the room and the probe, and what those in folders/
// share.
import system { FakeDisk }
import ./samples { edition }

with Fs, Disk, FileInfo, FileControl = disk_with_sources()

pub const checksums_size = 152  // for those two files

pub fn disk_with_sources() -> FakeDisk {
  var disk = FakeDisk.new()
  disk.files["in/a"] = List.filled(6000, u8('a'))
  disk.files["in/maps/b"] = []
  disk.files["out/theirs.txt"] = []
  disk
}

pub fn draft() -> Edition { edition("k2", 6, :full) }

// The list gives those entries for the draft's edition, and nothing for any other.
pub fn opened(entries: Files? = none) -> Folders {
  var listed = Map<Edition, Files>()
  if entries is some(names) { listed[draft()] = names }
  var folders = Folders.new("in", "out", listed)
  folders.list_sources(draft())
  folders.open()
  folders
}

pub fn two_files() -> List<SourceFile> { Folders.new("in", "out").source_files(["a", "maps/b"]) }

pub fn copy_all(edit folders: Folders, edition: Edition, files: [SourceFile]) {
  for file in files { folders.copy_piece(edition, file, 0, file.stat.size) }
  folders.add_checksums(edition, files, 0, checksums_size)
}

pub fn open_and_clear(edit folders: Folders) {
  folders.open()
  while folders.has_leftovers() { folders.clear_leftovers() }
}

// The run ends without closing, and so lets go of its lock.
pub fn kill(edit folders: Folders) { folders.lock = none }

pub fn source_of(folders: Folders) -> Source { folders.source }
pub fn work_of(folders: Folders) -> WorkFolder { folders.work }
pub fn drafts_of(folders: Folders) -> edit Drafts { folders.drafts }

// These are the ways in which a retired bundle's files may come to be deleted.
pub type Sequel = retry | close | next_run

test "a second run is kept out, and later clears what the first one left" {
  var second = Folders.new("in", "out")
  var (first, files) = (opened(), two_files())
  first.copy_piece(draft(), files[0], 0, 4096)
  expect second.open() fails :destination(e) and e.reason is :busy

  kill(edit first)
  open_and_clear(edit second)
  second.close()
  expect io.list_names("out").join(" ") == "theirs.txt"
}

test "storage that has no locks can still be used" {
  Disk.has_flock = false
  var folders = opened()
  expect folders.list().is_empty()
}

test "a listing makes a move safe if it doesn't know it to be, and otherwise takes no sync" {
  var (folders, files) = (opened(), two_files())
  _ = folders.list()
  copy_all(edit folders, draft(), files)
  if each(true, false) {
    folders.publish(draft(), files, is_damaged: false)
    Disk.failing_syncs = 1
  } else {
    io.Folder.open_to_edit("out").make_folders(draft().folder_name(), durable: false)
  }

  expect folders.list() == [draft()]
  Disk.restart(each(0..10))
  expect io.exists("out/{draft().folder_name()}")
}

test "a listing that fails isn't taken for an empty folder" {
  var folders = opened()
  FileInfo.read_folder.answer_next(:failed(:other))
  expect folders.list() fails :destination(_)
}

test "the room that's reported is the disk's, and retiring a bundle frees its share" {
  var (folders, files) = (opened(), two_files())
  Disk.free_bytes = 10_000
  copy_all(edit folders, draft(), files)
  folders.publish(draft(), files, is_damaged: false)
  expect folders.free_space() == 4000 - checksums_size
  folders.retire(draft())
  expect folders.free_space() == 10_000

  Disk.free_bytes = 0
  expect folders.free_space() is none
}

test "a probe takes up no room afterward" {
  var folders = opened()
  folders.probe(4096)
  expect io.list_names("out/{work_of(folders).name}").is_empty()
}

test "a probe really writes its bytes, and syncs them" {
  var folders = opened()
  Disk.free_bytes = 4095
  expect folders.probe(4096) fails :destination(e) and e.reason is :full

  Disk.free_bytes = 4096
  folders.probe(4096)
  Disk.failing_syncs = 1
  expect folders.probe(4096) fails :destination(_)
}
