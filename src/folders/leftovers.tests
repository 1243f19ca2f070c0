// Earlier runs' work folders are taken over at once, and cleared later.
import file_details
import ../folders { Folders, copy_all, disk_with_sources, draft, open_and_clear, opened, two_files }

with Fs, Disk, FileInfo, FileControl = disk_with_sources()

test "a run that no lock keeps out stops the earlier one, without removing anything yet" {
  Disk.has_flock = false
  var (first, files) = (opened(), two_files())
  copy_all(edit first, draft(), files)
  second = opened()
  expect first.publish(draft(), files, is_damaged: false) fails :destination(_)
  expect second.has_leftovers() and Disk.files.any((path, _) => path.ends_with("_full/maps/b"))
}

test "leftovers of any shape are cleared, and nothing that a link in them leads to" {
  for path in ["-file", "-0/a", "-0/deep/er/b", "-0123abcd-4/c"] {
    Disk.files["out/.unfinished{path}"] = []
  }

  file_details.make_symlink("../in", "out/.unfinished-link")
  file_details.make_symlink("../../in", "out/.unfinished-0/link")
  var folders = Folders.new("in", "out")
  open_and_clear(edit folders)
  folders.close()
  expect io.list_names("out").join(" ") == "theirs.txt" and io.exists("in/maps/b")
}

// The move, the new work folder's own two and the removal take five changes.
test "a leftover that won't go doesn't stop the run, and the next run clears it" {
  Disk.files["out/.unfinished-0123abcd/a"] = []
  Disk.failing_changes = [each(0, 3, 4)]
  for _ in 0..2 {
    var folders = Folders.new("in", "out")
    open_and_clear(edit folders)
    expect Disk.failing_changes.is_empty()
    folders.close()
  }

  expect io.list_names("out").join(" ") == "theirs.txt"
}
