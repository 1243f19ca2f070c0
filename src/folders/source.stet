// The source folder: which files each version stands for, how they were when the run first saw
// them, and their bytes. No name or link can lead out of it.
import file_details
import io
import ../contents { Contents, files_for }
import ../forecast { Edition }
import ../manifest { FileName, Files, SourceName, is_folder }
import ../storage { SourceFile, Trouble }
import ./disk { entries_of, interruptibly }

const files_per_batch = 256

pub type Source {
  pub readonly path: Path,
  pub readonly listed: Map<Edition, Files>,
  pub readonly contents: Map<SourceName, Contents> = Map(),  // of each listed folder, once known
  origin: io.Stat? = none,                                   // the first stat of the folder itself
  first_stats: Map<FileName, io.Stat> = Map(),
  failures: Map<Edition, io.Error> = Map(),  // of each version with a file whose first stat failed
}

pub fn Source.new(path: Path, listed: Map<Edition, Files>) -> Source { Source { path, listed } }

// Settles which files the edition's listed folders hold, leaving out those of `outgoing`.
pub fn Source.list_folders(edit self, edition: Edition, outgoing: Path) {
  if @origin is none {
    @origin = interruptibly(() => io.stat(@path) catch _ { none })
  }

  for entry in copy (@listed.get(edition) else return) {
    if not @is_unlisted(entry) { continue }
    @contents[entry] = interruptibly(() => {
      place = Place { path: io.real_path(outgoing), stat: io.stat(outgoing) }
      Contents.files(@files_below(entry, place)) catch e { :failed(e) }
    })
  }
}

pub fn Source.has_unlisted_folder(self, edition: Edition) -> Bool {
  @listed.get(edition)?.any(entry => @is_unlisted(entry)) == true
}

// Returns the files that were found in the edition's listed folders.
pub fn Source.found_for(self, edition: Edition) -> List<FileName> {
  (@listed.get(edition) else return []).flat_map(entry => {
    if @contents.get(entry) is some(:files(names)) { names } else { [] }
  })
}

fn Source.is_unlisted(self, entry: SourceName) -> Bool {
  is_folder(entry) and not @contents.has(entry)
}

// A folder is known by its stat too, since it may be mounted twice or be on storage that ignores
// case.
type Place { path: Text, stat: io.Stat? }

// Whatever isn't a folder is returned, to be opened like any file that's named. So a link below the
// entry is never walked into.
fn Source.files_below(self, entry: SourceName, outgoing: Place) -> List<FileName> {
  top = entry.trim_suffix("/")
  var files = List<FileName>(), unvisited = List<Text>()
  if not @leads_into(top, outgoing) { unvisited.push(top) }
  while unvisited.pop() is some(path) {
    folder = io.Folder.open_to_read(@path).subfolder(path) catch _ {
      io.Folder.open_to_read(@follow_inside(path))
    }

    if folder.stat() is some(stat) and outgoing.stat?.is_same_file(stat) == true { continue }

    for (name, kind) in entries_of(folder) {
      if name.starts_with(".") { continue }
      if kind == :link and @leads_into("{path}/{name}", outgoing) { continue }
      if kind == :folder { unvisited.push("{path}/{name}") } else { files.push("{path}/{name}") }
    }
  }

  if files.is_empty() { fail io.error(@path_of("{entry}*"), :missing) }
  files.sorted()
}

// Any other name that leads out of the source costs its version, as does one that leads nowhere.
fn Source.leads_into(self, name: Str, outgoing: Place) -> Bool {
  {
    rest = path_below(outgoing.path, real_path(@path_of(name))) else return false
    rest.is_empty() or @follow(name) is not none
  } catch _ {
    false
  }
}

// They're taken in batches, so that a call that's cut off keeps most of its work.
pub fn Source.take_first_stats(edit self, edition: Edition) {
  if @failures.get(edition) is some(e) { fail Trouble.source(e) }

  names = @names_for(@listed.get(edition) else return)
  unseen = names.filter(name => not @first_stats.has(name))
  for batch in unseen.chunks(files_per_batch) {
    files = interruptibly(() => @as_first_seen(batch)) catch :source(e) {
      @failures[edition] = e
      fail Trouble.source(e)
    }

    for file in files { @first_stats[file.name] = file.stat }
  }
}

pub fn Source.names_for(self, entries: [SourceName]) -> List<FileName> {
  files_for(entries, @contents) catch e { fail Trouble.source(e) }
}

// Returns them with their first stats, which may be taken now.
pub fn Source.as_first_seen(self, names: [FileName]) -> List<SourceFile> {
  {
    var files = List<SourceFile>()
    for siblings in names.chunks_by(name => copy split_name(name).0) {
      is_seen = siblings.all(name => @first_stats.has(name))
      parent = if is_seen { none } else { @plain_parent(siblings[0]) }
      for name in siblings {
        stat = @first_stats.get(name) else @open_file(parent, name).stat()
        files.push(SourceFile { name, stat })
      }
    }

    // The source may be a link that has been pointed at another day's folder.
    if names.any(name => not @first_stats.has(name))
        and @origin is some(origin)
        and io.stat(@path)?.is_same_file(origin) == false {
      fail io.error(@path, :changed)
    }

    files
  } catch e {
    fail Trouble.source(e)
  }
}

pub fn Source.read_piece(self, file: SourceFile, at: Size, size: Size) -> List<u8> {
  claim if succeeds { result.size == size }

  parent = @plain_parent(file.name)
  opened = @open_file(parent, file.name) catch e {
    // Something that can't be opened may have been put in its place.
    @require_unchanged(parent, file)
    fail e
  }

  piece = opened.read_exact(at, size) else fail opened.error(:changed)
  if opened.stat() != file.stat { fail opened.error(:changed) }
  piece
}

pub fn Source.require_all_unchanged(self, files: [SourceFile]) {
  claim if succeeds {
    every file in files { Source.require_unchanged(file: file) returned _ }
  }

  var parent: io.Folder? = none
  for at, file in files {
    if at == 0 or split_name(file.name).0 != split_name(files[at - 1].name).0 {
      parent = @plain_parent(file.name)
    }

    @require_unchanged(parent, file) catch e { fail Trouble.source(e) }
  }
}

// One that has only vanished hasn't changed.
fn Source.require_unchanged(self, parent: read io.Folder?, file: SourceFile) {
  if parent is some(folder) and folder.stat(split_name(file.name).1) == file.stat { return }

  target = @follow(file.name) catch io.Error { reason: :missing | :not_folder, .. } { return }
  is_changed = target is not some(path) or (io.stat(path) is some(stat) and stat != file.stat)
  if is_changed { fail io.error(@path_of(file.name), :changed) }
}

fn Source.open_file(self, parent: read io.Folder?, name: FileName) -> io.File {
  if parent is some(folder) and (folder.open(split_name(name).1) catch _ { none }) is some(file) {
    return file
  }

  path = @follow_inside(name)
  file_details.open_regular_file(path) catch e { fail io.error(@path_of(name), e.reason) }
}

// Returns the folder that a source file is in, or none if there's a link on the way or any other
// trouble. Few names have a link in them, and following one takes many more calls.
fn Source.plain_parent(self, name: FileName) -> io.Folder? {
  io.Folder.open_to_read(@path).subfolder(split_name(name).0) catch _ { none }
}

// Returns the path of its folder, which may be empty, and its own name.
fn split_name(name: Str) -> (Str, Str) {
  at = name.find_last('/') else return ("", name)
  (name[..at], name[at + 1..])
}

// No link can lead from this path out of the source folder.
fn Source.path_of(self, name: Str) -> Path {
  @path.inside(name) else fail io.error(@path, :invalid)
}

// Returns a path with no link in it, or none if the name leads out of the source folder. The
// runtime would refuse that too, but with advice on changing the program.
fn Source.follow(self, name: Str) -> Path? {
  rest = try path_below(io.real_path(@path), real_path(@path_of(name)))
  if rest.is_empty() { @path } else { @path_of(rest) }
}

fn Source.follow_inside(self, name: Str) -> Path {
  @follow(name) else fail io.Error {
    path: "{@path_of(name)} (a link that leads out of the source)",
    reason: :denied,
  }
}

// This only finds out where a link leads. Nothing is opened that way.
fn real_path(path: Path) -> Text { io.real_path(path.any_links()) }

fn path_below(folder: Str, path: Str) -> Text? {
  copy (try "{path}/".strip_prefix("{folder.trim_suffix("/")}/")).trim_suffix("/")
}
