// What's taken out of view never comes back in part, and nothing is written to the wrong disk.
import ../folders {
  Folders, Sequel, copy_all, disk_with_sources, draft, kill, open_and_clear, opened, two_files,
}
import ../samples { edition }

with Fs, Disk, FileInfo, FileControl = disk_with_sources()

test "a bundle with the longest name that a folder can have can be replaced and retired too" {
  longest = edition("a".repeat(204), 6, :full)
  expect longest.folder_name().size == 255
  Disk.supports_swaps = false
  if each(true, false) { io.make_folders("out/{longest.folder_name()}") }
  var (folders, files) = (opened(), two_files())
  copy_all(edit folders, longest, files)
  folders.publish(longest, files, is_damaged: false)
  folders.retire(longest)
  expect folders.list().is_empty()
}

test "after a removal has failed, no power cut brings back part of the bundle" {
  var (folders, files) = (opened(), two_files())
  copy_all(edit folders, draft(), files)
  folders.publish(draft(), files, is_damaged: false)
  Disk.failing_changes = [each(0..4)]
  expect folders.retire(draft()) fails :destination(_)

  Disk.power_loss_after = each(0..12)
  match each(Sequel.all) {
    :retry => folders.retire(draft()) catch _ {}
    :close => folders.close() catch _ {}
    :next_run => {
      kill(edit folders)
      var next = Folders.new("in", "out")
      open_and_clear(edit next) catch _ {}
    }
  }

  Disk.restart(each(0..10))
  bundle: Path = "out/{draft().folder_name()}"
  if io.exists(bundle) {
    expect io.read("{bundle}/a") == io.read("in/a") and io.exists("{bundle}/maps/b")
  }
}

test "nothing is written under storage that has been unmounted" {
  var (folders, files) = (opened(), two_files())
  io.rename("out", "unplugged")
  io.make_folders("out")
  expect folders.copy_piece(draft(), files[0], 0, 4096) fails :destination(_)
  expect io.list_names("out").is_empty()
}
