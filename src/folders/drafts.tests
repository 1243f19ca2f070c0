// A draft's pieces are saved, it only appears whole, and it only replaces a folder that's
// incomplete or damaged.
import ../folders {
  Folders, Sequel, checksums_size, copy_all, disk_with_sources, draft, drafts_of, kill,
  open_and_clear, opened, two_files, work_of,
}
import ../storage { Look }

with Fs, Disk, FileInfo, FileControl = disk_with_sources()

// The draft is ready, and its name is taken by a folder that has those files.
fn ready_to_replace(names: [Str]) -> (Folders, List<SourceFile>) {
  Disk.supports_swaps = each(true, false)
  for name in names { Disk.files["out/{draft().folder_name()}/{name}"] = [] }
  var (folders, files) = (opened(), two_files())
  _ = folders.list()
  copy_all(edit folders, draft(), files)
  (folders, files)
}

fn expect_delivered() {
  bundle: Path = "out/{draft().folder_name()}"
  expect io.list_names(bundle).join(" ") == "SHA256SUMS.txt a maps"
  expect io.read("{bundle}/a") == io.read("in/a")
  expect checksums.decode(io.read("{bundle}/SHA256SUMS.txt")) == [
    Entry { name: "a", digest: sha256.sha256(io.read("in/a")) },
    Entry { name: "maps/b", digest: sha256.sha256("") },
  ]
}

// The draft is ready, and its name is taken by a copy that only differs in one file's bytes.
fn ready_to_mend() -> (Folders, List<SourceFile>) {
  var (folders, files) = ready_to_replace(["maps/b"])
  bundle = "out/{draft().folder_name()}"
  Disk.files["{bundle}/a"] = List.filled(6000, u8('b'))
  Disk.files["{bundle}/SHA256SUMS.txt"] =
    io.read("out/{work_of(folders).name}/{draft().folder_name()}/SHA256SUMS.txt")
  (folders, files)
}

test "a piece whose sync failed is saved by the next try" {
  var (folders, files) = (opened(), two_files())
  folders.copy_piece(draft(), files[1], 0, 0)
  folders.copy_piece(draft(), files[0], 0, 4096)
  Disk.failing_syncs = 1
  expect folders.copy_piece(draft(), files[0], 4096, 1904) fails :destination(_)
  folders.copy_piece(draft(), files[0], 4096, 1904)
  folders.add_checksums(draft(), files, 0, checksums_size)
  folders.publish(draft(), files, is_damaged: false)

  Disk.restart(each(0..10))
  expect_delivered()
  expect io.exists("out/{draft().folder_name()}/maps/b")
}

test "a piece isn't saved if closing its file fails, which is where a network mount may tell" {
  var (folders, files) = (opened(), two_files())
  Disk.close.answer_next(:failed(:other))
  expect folders.copy_piece(draft(), files[0], 0, 4096) fails :destination(_)
}

test "a piece is never added after a gap" {
  var (folders, files) = (opened(), two_files())
  folders.copy_piece(draft(), files[0], 0, 4096)
  folders.discard(draft())
  expect folders.copy_piece(draft(), files[0], 4096, 1904) fails :draft_lost
}

test "the checksums are of the source's bytes, whatever the storage has made of them" {
  var (folders, files) = (opened(), two_files())
  for file in files { folders.copy_piece(draft(), file, 0, file.stat.size) }
  path = "out/{work_of(folders).draft_path(draft())}"
  Disk.write_file("{path}/a", List.filled(6000, u8('b')))
  folders.add_checksums(draft(), files, 0, checksums_size)
  expect checksums.decode(Disk.files["{path}/SHA256SUMS.txt"])?.first()?.digest
    == sha256.sha256(io.read("in/a"))
}

test "a draft appears only once it's whole, and can be retired" {
  var (folders, files) = (opened(), two_files())
  folders.copy_piece(draft(), files[0], 0, 4096)
  folders.copy_piece(draft(), files[1], 0, 0)
  expect folders.publish(draft(), files, is_damaged: false) fails :draft_lost
  folders.copy_piece(draft(), files[0], 4096, 1904)
  expect folders.publish(draft(), files, is_damaged: false) fails :draft_lost
  folders.add_checksums(draft(), files, 0, 100)
  expect folders.publish(draft(), files, is_damaged: false) fails :draft_lost
  folders.add_checksums(draft(), files, 100, checksums_size - 100)
  expect folders.list().is_empty()

  for _ in 0..2 { folders.publish(draft(), files, is_damaged: false) }
  expect folders.list() == [draft()]
  expect io.read("out/{draft().folder_name()}/a") == io.read("in/a")

  folders.retire(draft())
  folders.close()
  expect io.list_names("out").join(" ") == "theirs.txt"
}

test "a bundle doesn't appear if the storage has taken two of its names for one" {
  Disk.ignores_case = true
  var folders = opened()
  composed = folders.source_files(["a"])[0]

  // The source tells the two spellings of the accent apart, which this disk doesn't.
  files = ["caf\u{e9}", "cafe\u{301}"].map(name => SourceFile { ..composed, name })
  for index, file in files {
    path = "{work_of(folders).draft_path(draft())}/{file.name}"
    write_piece(work_of(folders).open_outgoing(), path, 0, List.filled(6000, u8(index)))
  }

  text = checksums.encode(files.map(file => Entry { name: file.name, digest: [0; 32] }))
  write_piece(
    work_of(folders).open_outgoing(),
    "{work_of(folders).draft_path(draft())}/SHA256SUMS.txt",
    0,
    text,
  )
  expect folders.publish(draft(), files[..], is_damaged: false) fails :destination(e)
    and e.reason is :exists
  expect folders.list().is_empty()
}

test "a draft replaces an incomplete folder, and frees its room" {
  var (folders, files) = ready_to_replace(["a", "theirs"])
  folders.publish(draft(), files, is_damaged: false)
  expect_delivered()
  expect io.list_names("out/{work_of(folders).name}").is_empty()
}

test "a draft doesn't replace a whole folder" {
  var (folders, files) = ready_to_replace(["a", "maps/b"])
  expect folders.publish(draft(), files, is_damaged: false) fails :destination(e)
    and e.reason is :exists
  expect io.read("out/{draft().folder_name()}/a").is_empty()
}

// A run copies the bundle again if it couldn't look into the folder.
test "no draft replaces a sound delivery, whatever files the draft has" {
  var first = opened(["a", "maps/"])
  sent = first.source_files(["a", "maps/"])
  copy_all(edit first, draft(), sent)
  first.publish(draft(), sent, is_damaged: false)
  kill(edit first)

  io.rename("in/maps/b", "in/maps/c")
  var second = opened(["a", "maps/"])
  files = second.source_files(["a", "maps/"])
  copy_all(edit second, draft(), files)
  for _ in 0..2 {
    expect second.publish(draft(), files, is_damaged: false) fails :destination(e)
      and e.reason is :exists
  }

  expect_delivered()
}

test "after a replacement has failed, the next try or a listing makes it safe" {
  var (folders, files) = ready_to_replace(["a", "theirs"])
  Disk.failing_changes = [each(0..10)]
  folders.publish(draft(), files, is_damaged: false) catch _ {
    if each(true, false) {
      folders.publish(draft(), files, is_damaged: false)
    } else if folders.list().is_empty() or io.exists("out/{draft().folder_name()}/theirs") {
      return
    }
  }

  Disk.restart(each(0..10))
  expect_delivered()
}

test "a draft replaces a damaged folder, and frees its room" {
  var (folders, files) = ready_to_mend()
  folders.publish(draft(), files, is_damaged: true)
  expect_delivered()
  expect io.list_names("out/{work_of(folders).name}").is_empty()
}

test "wherever its replacement fails, the next try doesn't bring a damaged folder back" {
  var (folders, files) = ready_to_mend()
  failing = each(0..100)
  Disk.failing_calls = [failing]
  folders.publish(draft(), files, is_damaged: true) catch _ {}
  if failing == 99 { expect Disk.failing_calls.size == 1 }  // No call was left out.

  Disk.failing_calls.clear()
  folders.publish(draft(), files, is_damaged: true)
  Disk.restart(each(0..3))
  expect_delivered()
}

test "after a replacement has failed, a look tells this run's copy from the damaged one" {
  var (folders, files) = ready_to_mend()
  Disk.failing_changes = [each(0..10)]
  folders.publish(draft(), files, is_damaged: true) catch _ {}
  expect folders.look(draft()) == match Disk.files.get("out/{draft().folder_name()}/a") {
    none => Look.incomplete
    some(bytes) => if bytes[0] == 'a' { :written } else { :with_checksums }
  }
}

test "a draft that can't be told from the damaged folder, or has gone, is copied again" {
  var (folders, files) = ready_to_mend()
  Disk.failing_changes = [each(0..6)]
  expect folders.publish(draft(), files, is_damaged: true) fails :destination(_)
  if each(true, false) {
    drafts_of(edit folders).stamps[draft()].inode = -1
  } else {
    folders.discard(draft())

    // It had moved.
    if Disk.files.get("out/{draft().folder_name()}/a") == io.read("in/a") { return }
  }

  expect folders.publish(draft(), files, is_damaged: true) fails :draft_lost
  copy_all(edit folders, draft(), files)
  folders.publish(draft(), files, is_damaged: true)
  expect_delivered()
}

test "after a replacement has failed, no power cut brings back part of a damaged folder" {
  var (folders, files) = ready_to_mend()
  Disk.failing_changes = [each(3..8)]
  folders.publish(draft(), files, is_damaged: true) catch _ {}

  Disk.power_loss_after = each(0..12)
  match each(Sequel.all) {
    :retry => folders.discard(draft()) catch _ {}
    :close => folders.close() catch _ {}
    :next_run => {
      kill(edit folders)
      var next = Folders.new("in", "out")
      open_and_clear(edit next) catch _ {}
    }
  }

  Disk.restart(each(0..5))
  bundle: Path = "out/{draft().folder_name()}"
  if Disk.supports_swaps or io.exists(bundle) {
    expect io.list_names(bundle).join(" ") == "SHA256SUMS.txt a maps"
  }
}
