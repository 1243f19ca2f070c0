// The work folders that earlier runs have left. They may be large, so they go a little at a time.
import io
import ../storage { clearing_time }
import ./disk { entries_of }
import ./work_folder { WorkFolder, settle_removals, work_prefix }

// A folder of an earlier run's that's still to be removed.
pub type Leftover = work(Text) | unlisted(Text) | listed(Text, files: List<Text>)

// One may be the work folder of a run on another machine. Renaming it stops that run, which could
// otherwise publish from a folder that's half gone, or remove a forecast that this one relies on.
// One that has been renamed before has a longer name.
pub fn take_over(work: WorkFolder) -> List<Leftover> {
  outgoing = io.Folder.open_to_edit(work.outgoing)
  var found = List<Leftover>()
  for index, name in outgoing.list_names() {
    if not name.starts_with(work_prefix) or name == work.name { continue }
    claimed: Text = if name.size == work.name.size { "{work.name}-{index}" } else { name }
    if claimed != name {
      outgoing.rename(name, claimed, durable: false) catch _ { continue }
    }

    found.push(:work(claimed))
  }

  found
}

// Returns the rest. One that won't go mustn't stop today's forecasts, and the next run tries again.
pub fn remove_some(outgoing: io.Folder, take left: List<Leftover>) -> List<Leftover> {
  end = Clock.monotonic() + clearing_time
  while Clock.monotonic() < end and left.pop() is some(next) {
    left += take_apart(outgoing, next, end) catch _ { [] }
  }

  left
}

// Returns what's still to be removed of it.
fn take_apart(outgoing: io.Folder, take leftover: Leftover, end: MonotonicTime) -> List<Leftover> {
  match take leftover {
    :work(name) => {
      settle_removals(outgoing, name)
      [:unlisted(name)]
    }
    :unlisted(path) => {
      entries = entries_of(outgoing.subfolder(path)) catch _ { [] }  // It may not be a folder.
      var files = List<Text>(), below = List<Leftover>()
      for (name, kind) in entries {
        if kind == :folder { below.push(:unlisted("{path}/{name}")) } else { files.push(name) }
      }

      [Leftover.listed(path, files)] + below
    }
    :listed(path, files) => {
      if files.is_empty() {
        outgoing.remove_tree(path, durable: false)  // This is a second try for any that failed.
        return []
      }

      folder = outgoing.subfolder(path)
      var rest = files
      while rest.pop() is some(name) {
        folder.remove(name, durable: false) catch _ {}
        if Clock.monotonic() >= end { break }
      }

      [:listed(path, rest)]
    }
  }
}
