// Calls that the source and the outgoing folder both need.
import cores
import io
import system { FileKind }
import ../storage { Trouble }

// Other threads make the system calls, so storage that hangs can't hold the run past its deadline.
pub fn interruptibly<R: Owned>(work: concurrent fn() -> R fails io.Error | Trouble) -> R
    fails Trouble {
  cores.without_blocking(work) catch failure {
    fail match failure {
      Trouble(trouble) => trouble
      io.Error(e) => Trouble.destination(e)
      cores.Interrupted(_) => Trouble.interrupted
    }
  }
}

// `Folder.list` would look up every entry, and on a network mount each lookup is a round trip.
pub fn entries_of(folder: io.Folder) -> List<(Text, FileKind?)> {
  entries = match FileInfo.read_folder(folder.handle) {
    :ok(found) => found
    :failed(reason) => fail folder.error("", reason)
  }

  entries.map(entry => {
    kind = if entry.kind is :unknown { folder.stat(entry.text())?.kind } else { entry.kind }
    (entry.text(), kind)
  })
}
