// Which folders are bundles, when one is whole, and what's read back from it.
import file_details
import unix
import ../folders { copy_all, disk_with_sources, draft, opened, two_files }
import ../samples { edition }

with Fs, Disk, FileInfo, FileControl = disk_with_sources()

test "only a folder is taken for a bundle, and what else has its name is left alone" {
  path: Path = "out/{draft().folder_name()}"
  io.make_folders("out/elsewhere")
  if each(true, false) {
    io.save(path, "theirs")
  } else {
    file_details.make_symlink("elsewhere", path)
  }

  before = io.stat_no_follow(path)

  var (folders, files) = (opened(), two_files())
  expect folders.list().is_empty()
  copy_all(edit folders, draft(), files)
  expect folders.publish(draft(), files, is_damaged: false) fails :destination(e)
    and e.reason is :exists
  expect io.stat_no_follow(path) == before
}

test "where a listing doesn't say which entries are folders, they're looked up" {
  names = List.filled_by(3, hour => edition("k2", hour, :full).folder_name())
  io.make_folders("out/{names[0]}")
  io.save("out/{names[1]}", "theirs")
  var folders = opened()
  FileInfo.read_folder.answer_next(:ok(names.map(name => unix.Entry {
    name: copy name.bytes,
    kind: :unknown,
  })))

  expect folders.list() == [edition("k2", 0, :full)]
}

test "a folder is whole if it has each listed name as a file, whatever is in it" {
  (folders, path) = (opened(["a", "maps/b"]), "out/{draft().folder_name()}")
  expect folders.look(draft()) is :incomplete
  for name in ["a", "b"] { Disk.files["{path}/{name}"] = [] }
  expect folders.look(draft()) is :incomplete

  bundle: Path = "out/{draft().folder_name()}"
  match each(0..4) {
    0 => io.make_folders("{bundle}/maps/b")
    1 => io.save("{bundle}/maps", "a file")
    2 => file_details.make_symlink(".", "{bundle}/maps")
    else => {
      Disk.files["{path}/maps/b"] = []
      expect folders.look(draft()) is :without_checksums
      return
    }
  }

  expect folders.look(draft()) is :incomplete
}

test "a folder that isn't listed is whole if it holds a file at any depth" {
  (folders, other) =
    (opened(["a", "maps/b"]), each(edition("k2", 7, :full), edition("k2", 6, :reduced)))
  expect folders.look(other) is :incomplete

  bundle: Path = "out/{other.folder_name()}"
  for name in ["a", "b", "c"] { io.make_folders("{bundle}/{name}/deep") }
  file_details.make_symlink("../theirs.txt", "{bundle}/link")
  expect folders.look(other) is :incomplete

  Disk.files["out/{other.folder_name()}/{each("", "a/", "b/deep/", "c/deep/")}.hidden"] = []
  expect folders.look(other) is :without_checksums
}

test "if the source has no such folder, a delivered one only needs some file below that name" {
  (folders, path) = (opened(["a", "snow/"]), "out/{draft().folder_name()}")
  for name in ["a", "other/b"] { Disk.files["{path}/{name}"] = [] }
  bundle: Path = "out/{draft().folder_name()}"
  match each(0..5) {
    0 => {}
    1 => io.make_folders("{bundle}/snow/deep")
    2 => io.save("{bundle}/snow", "a file")
    3 => file_details.make_symlink("other", "{bundle}/snow")
    else => {
      Disk.files["{path}/snow/{each("b", "deep/b", "SHA256SUMS.txt")}"] = []
      expect folders.look(draft()) is :without_checksums
      io.remove("{bundle}/a")
    }
  }

  expect folders.look(draft()) is :incomplete
}

test "checksums alone don't make a folder whole" {
  (folders, other) = (opened(["a", "maps/b"]), edition("k2", 7, :full))
  Disk.files["out/{other.folder_name()}/SHA256SUMS.txt"] = []
  expect folders.look(other) is :incomplete

  Disk.files["out/{other.folder_name()}/wind/SHA256SUMS.txt"] = []
  expect folders.look(other) is :with_checksums
}

test "a look that fails isn't taken for an answer" {
  (folders, looked_at) = (opened(["a", "maps/b"]), each(draft(), edition("k2", 7, :full)))
  for name in ["a", "maps/b"] { Disk.files["out/{looked_at.folder_name()}/{name}"] = [] }
  Disk.files["out/{looked_at.folder_name()}/SHA256SUMS.txt"] = []
  Disk.failing_calls = [each(0..24)]
  look = folders.look(looked_at) catch :destination(_) { return }
  expect look is :with_checksums
}

test "only a regular file that isn't behind a link is read back" {
  io.make_folders("out/bundle/folder")
  io.save("out/bundle/folder/a", "abcde")
  file_details.make_symlink("folder/a", "out/bundle/link")
  file_details.make_symlink("folder", "out/bundle/way")
  (name, at, expected) = each(
    ("folder/a", 0, Answer.piece(copy "abc".bytes, 5)),
    ("folder/a", 3, Answer.piece(copy "de".bytes, 5)),
    ("folder/a", 9, Answer.piece([], 5)),
    (each("b", "folder/a/b", "b".repeat(300)), 0, Answer.missing),
    (each("folder", "link", "way/a"), 0, Answer.not_file),
  )
  request = Request { name, at, max_size: 3 }
  expect answer(io.Folder.open_to_read("out"), "bundle", request) == expected
}

test "a file isn't taken to be missing from storage that has been unmounted" {
  var folders = opened()
  request = Request { name: "a", at: 0, max_size: 1 }
  expect folders.read(draft(), request) is :missing
  io.rename("out", "unplugged")
  io.make_folders("out")
  expect folders.read(draft(), request) fails :destination(_)
}
