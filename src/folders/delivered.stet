// The bundles' folders that are in view: which there are, whether each has its files, and their
// bytes. Nothing here changes them.
import io
import system { FileKind, FsError }
import ../checksums
import ../forecast { Edition }
import ../manifest { FileName, SourceName, checksums_name, is_folder }
import ../storage { Answer, Look, Request }
import ./disk { entries_of }
import ./source { Source }

pub fn editions_in(outgoing: io.Folder) -> List<Edition> {
  entries_of(outgoing).filter_map(((name, kind)) => {
    if kind == :folder { Edition.from_folder_name(name) } else { none }
  })
}

// Returns why the folder can't count as whole, or none if it can.
pub fn shortfall(outgoing: io.Folder, edition: Edition, source: Source) -> Look? {
  if is_as_delivered(outgoing, edition, source) { return none }
  if not has_listed_files(outgoing, edition, source) { return :incomplete }
  if source.has_unlisted_folder(edition) { :uncompared } else { none }
}

// Whether a version with listed folders still has what it was sent with, whatever the source holds
// now. Its checksums have a line for each of those files, so their size shows a loss without their
// being read. If other files have been added and hide that, it's the reading that finds it.
pub fn is_as_delivered(outgoing: io.Folder, edition: Edition, source: Source) -> Bool {
  folder = edition.folder_name()
  entries = source.listed.get(edition) else return false
  entries.any(entry => is_folder(entry))
    and entries.all(entry => has_some_of(outgoing, folder, entry))
    and stamp_of(outgoing, folder) is some(stamp)
    and stamp.size <= checksums.size_for(files_in(outgoing, folder))
}

fn has_listed_files(outgoing: io.Folder, edition: Edition, source: Source) -> Bool {
  folder = edition.folder_name()
  entries = source.listed.get(edition) else return has_any_file(outgoing, folder, "")
  entries.all(entry => match source.contents.get(entry) {
    some(:files(names)) => names.all(name => has_file(outgoing, folder, name))

    // What was delivered is still good if the source has been cleared since.
    else => has_some_of(outgoing, folder, entry)
  })
}

fn has_some_of(outgoing: io.Folder, folder: Str, entry: SourceName) -> Bool {
  if not is_folder(entry) { return has_file(outgoing, folder, entry) }
  kind_at(outgoing, "{folder}/{entry.trim_suffix("/")}") == :folder
    and has_any_file(outgoing, folder, entry)
}

// Returns the first of those names that the folder has no file for.
pub fn first_absent(outgoing: io.Folder, folder: Str, names: [FileName]) -> FileName? {
  held = Set.of(files_in(outgoing, folder))

  // Some storage lists a name in another spelling.
  names.first_where(name => not held.has(name) and not has_file(outgoing, folder, name))
}

// Leaves out any subfolder that's forbidden, since that may be someone else's.
fn files_in(outgoing: io.Folder, folder: Str) -> List<FileName> {
  find_files(outgoing, folder, "", skipping: :denied)
}

fn has_any_file(outgoing: io.Folder, folder: Str, below: Str) -> Bool {
  not find_files(outgoing, folder, below, skipping: :missing, limit: 1).is_empty()
}

// Returns a bundle's files at any depth, apart from its checksums. `below` is empty or ends in a
// slash. A subfolder is passed over if `skipping` is why it can't be opened.
fn find_files(
  outgoing: io.Folder,
  folder: Str,
  below: Str,
  skipping: FsError,
  limit: Size? = none,
) -> List<FileName> {
  var files = List<FileName>(), unvisited: List<Text> = [below]
  while unvisited.pop() is some(prefix) {
    path = "{folder}/{prefix}"
    subfolder = outgoing.subfolder(path.trim_suffix("/")) catch e {
      if e.reason == skipping { continue }
      fail e
    }

    for (name, kind) in entries_of(subfolder) {
      if kind == :file and "{prefix}{name}" != checksums_name { files.push("{prefix}{name}") }
      if kind == :folder { unvisited.push("{prefix}{name}/") }
      if files.size == limit { return files }
    }
  }

  files
}

pub fn has_file(outgoing: io.Folder, folder: Str, name: FileName) -> Bool {
  kind_at(outgoing, "{folder}/{name}") == :file
}

// A bundle can't have a file behind a link, or one whose name the storage refuses.
fn kind_at(outgoing: io.Folder, path: Str) -> FileKind? {
  stat = outgoing.stat(path) catch io.Error { reason: :link | :invalid, .. } { none }
  stat?.kind
}

// A folder's stamp is the stat of its checksums.
pub fn stamp_of(outgoing: io.Folder, folder: Str) -> io.Stat? {
  outgoing.stat("{folder}/{checksums_name}")
}

pub fn answer(outgoing: io.Folder, folder: Str, request: Request) -> Answer {
  {
    file = outgoing.open("{folder}/{request.name}")
    size = file.size()
    bytes = file.read_exact(request.at, min(request.max_size, max(size - request.at, 0)))
    Answer.piece(bytes else fail file.error(:changed), size)
  } catch e {
    match e.reason {
      :missing | :not_folder | :invalid => :missing
      :link | :is_folder | :not_file => :not_file
      else => :failed(e.reason)
    }
  }
}
