// Which files a version stands for, and that each is held to its first stat.
import system
import ../folders { Folders, copy_all, disk_with_sources, draft, opened, source_of, two_files }
import ../samples { edition }

with Fs, Disk, FileInfo, FileControl = disk_with_sources()

fn names_for(entries: Files) -> Text {
  opened(entries).source_files(entries).map(file => file.name).join(" ")
}

table Part | text: Str {
  plain    | "w"
  longer   | "w.x"
  hidden   | ".w"
}

type Parts = List<Part> where 1 <= it.size <= 3

fn path_of(parts: Parts) -> Text { parts.map(part => copy part.text).join("/") }

test "a source is refused if it's a folder, or a link that leads out of the source folder" {
  file_details.make_symlink("a", "in/inside")
  file_details.make_symlink("../out/theirs.txt", "in/outside")
  var folders = opened()
  expect folders.source_files(["inside"])[0].stat.size == 6000
  expect folders.source_files([each("outside", "maps")]) fails :source(_)
}

test "a link in a listed folder is treated as if it had been named" {
  file_details.make_symlink("../a", "in/maps/latest")
  file_details.make_symlink("../../out", "in/maps/.hidden")
  expect opened(["maps/"]).source_files(["maps/"]).map(file => (file.name, file.stat.size))
    == [("maps/b", 0), ("maps/latest", 6000)]

  io.make_folders("other")
  target: Path = each("../../out/theirs.txt", "../../other", "/here/out/theirs.txt", ".", "nowhere")
  file_details.make_symlink(target, "in/maps/link")
  expect names_for(["maps/"]) fails :source(_)
}

test "a listed folder may be a link, unless that leads out of the source folder" {
  file_details.make_symlink("maps", "in/inside")
  io.make_folders("other")
  file_details.make_symlink("../other", "in/outside")
  file_details.make_symlink("..", "in/up")
  expect names_for(["inside/"]) == "inside/b"
  expect source_of(opened([each("outside/", "up/", "up/other/")])).contents.values() is [:failed(e)]
    and e.reason is :denied
}

test "a subfolder that can't be listed costs the version, unless it's hidden" {
  for name in [".cache", "deep"] { Disk.files["in/maps/{name}/c"] = [] }
  Disk.denied = ["in/maps/.cache"]
  expect names_for(["maps/"]) == "maps/b maps/deep/c"
  Disk.denied = ["in/maps/deep"]
  expect names_for(["maps/"]) fails :source(_)
}

test "a listed folder stands for the files that it had when the run began" {
  var folders = opened(["maps/"])
  Disk.files["in/maps/late"] = []
  folders.list_sources(draft())
  expect folders.source_files(["maps/"]).map(file => file.name).join(" ") == "maps/b"

  io.remove("in/maps/b")
  expect folders.source_files(["maps/"]) fails :source(_)
}

test "a listed folder has nothing of the outgoing one, however that's reached" {
  outgoing: Path = each("in/maps/out", "in/maps/deep/out", "in/out", "out")
  io.make_folders("{outgoing}/sent")
  for name in ["NOTE.txt", "sent/a"] { io.Folder.open_to_edit(outgoing).save(name, "sent") }
  real = system.any_path(io.real_path(outgoing))
  file_details.make_symlink(real, "way")
  file_details.make_symlink("{real}/sent", "in/sent")
  if each(false, true) {
    file_details.make_symlink(real, "in/maps/to-folder")
    if io.is_within(outgoing, "in") {
      file_details.make_symlink("{real}/NOTE.txt", "in/maps/to-file")
    }
  }

  listed: Map<Edition, Files> = Map.of_pairs([(draft(), ["maps/", "sent/"])])
  var folders = Folders.new("in", if each(false, true) { "way" } else { outgoing }, listed)
  folders.list_sources(draft())
  folders.open()
  expect folders.source_files(["maps/"]).map(file => file.name).join(" ") == "maps/b"
  expect folders.source_files(["sent/"]) fails :source(_)
}

test "the entries stand for what the rule says, in any tree" (
  tree: [(Parts, Bool); 8],
  listed: [Parts; 2],
) {
  paths = tree.map(((parts, is_hidden)) => "{path_of(parts)}/{if is_hidden { ".f" } else { "f" }}")
  for path in paths { Disk.files["in/{path}"] = [] }

  var entries: List<SourceName> = [paths[0]]
  for parts in listed { entries.push_unique("{path_of(parts)}/") }
  covered = entries[1..].map(entry => {
    paths.filter(path => path.strip_prefix(entry) is some(rest) and not "/{rest}".contains("/."))
  })

  if covered.any(names => names.is_empty()) {
    expect names_for(entries) fails :source(_)
  } else {
    expected = Set.of(paths[..1] + covered.flat_map(names => names)).keys().sorted()
    expect names_for(entries).split(' ').list().sorted().join(" ") == expected.join(" ")
  }
}

test "a source that's replaced isn't mixed with the old one" {
  var (folders, files) = (opened(), two_files())
  folders.copy_piece(draft(), files[0], 0, 4096)
  io.save("in/a", List.filled(each(6000, 5000, 7000), u8('b')))
  expect folders.copy_piece(draft(), files[0], 4096, 1904) fails :source(e) and e.reason is :changed
}

test "a file that two versions have is held to the first look at it" {
  reduced = edition("k2", 6, :reduced)
  var folders =
    Folders.new("in", "out", Map.of_pairs([(reduced, ["a"]), (draft(), ["a", "maps/"])]))
  folders.stat_sources(reduced)
  io.save("in/a", "later")
  folders.stat_sources(draft())
  folders.open()
  expect folders.copy_piece(draft(), folders.source_files(["a", "maps/"])[0], 0, 5) fails :source(e)
    and e.reason is :changed
}

test "a file that's looked at late isn't taken from another day's folder" {
  var folders = opened(["a"])
  io.rename("in", "yesterday")
  Disk.files["in/a"] = []
  expect folders.stat_sources(draft()) fails :source(e) and e.reason is :changed
}

test "a file that was missing at the first look isn't sent if it comes later" {
  var folders = opened(["a", "late"])
  expect folders.stat_sources(draft()) fails :source(_)
  Disk.files["in/late"] = []
  expect folders.stat_sources(draft()) fails :source(e) and e.reason is :missing
}

test "a file has changed if a link to another has been put in its place, unless that leads nowhere" {
  var (folders, files) = (opened(), two_files())
  copy_all(edit folders, draft(), files)
  io.rename("in/a", "in/moved")
  (target, is_changed): (Path, Bool) =
    each((each<Path>("maps/b", "../out/theirs.txt"), true), (each<Path>("moved", "nowhere"), false))
  file_details.make_symlink(target, "in/a")
  if is_changed {
    expect folders.publish(draft(), files, is_damaged: false) fails :source(e)
      and e.reason is :changed
  } else {
    folders.publish(draft(), files, is_damaged: false)
  }

  expect folders.list().is_empty() == is_changed
}
