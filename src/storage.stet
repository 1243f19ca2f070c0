// What a run needs of the source and outgoing folders. src/folders does it on real disks.
import io
import system { FsError }
import tasks
import ./forecast { Edition }
import ./manifest { FileName, SourceName }

pub const clearing_time = 500ms

// `stat` is how the file was when the run first saw it. The copy is of that file or of
// nothing.
pub data SourceFile { name: FileName, stat: io.Stat }

// A folder is whole if it has every file that's listed for it, or any file if none is listed.
// For a listed folder those are the files that it was sent with, if it has checksums to show that.
pub type Look =
  | incomplete
  | uncompared  // It has to have its source folders' files, and those haven't been listed yet.
  | without_checksums
  | with_checksums
  | written  // It's this run's own copy.

pub fn Look.is_whole(self) -> Bool { self is not :incomplete | :uncompared }

// Asks for a piece of a file in a bundle's folder. It's only short at the end of the file.
pub data Request { name: FileName, at: Size, max_size: Size }

pub type Answer =
  | piece(List<u8>, file_size: Size)
  | missing
  | not_file  // It's something else, or it's behind a link.
  | failed(FsError)

pub type Trouble =
  | source(io.Error)
  | destination(io.Error)
  | overlap      // The source folder is the outgoing one, or is inside it.
  | draft_lost   // Some of what was copied earlier has disappeared.
  | interrupted  // Time ran out, or a signal came. The call may still take effect.

Trouble is Shown {
  fn text(self) -> Text {
    match self {
      :source(e) | :destination(e) => "{e}"
      :overlap => "SOURCE can't be OUTGOING or inside it"
      :draft_lost => "part of the copy has disappeared"
      :interrupted => "the storage didn't answer in time"
    }
  }
}

pub fn Trouble.is_full(self) -> Bool { self is :destination(e) and e.reason is :full }

// The storage may get over this by itself, unlike a folder that's missing, locked or read-only.
pub fn Trouble.is_glitch(self) -> Bool { self is :destination(e) and e.reason is :other }

// Gives storage that has failed a moment before the next try.
pub fn pause() {
  if tasks.sleep(200ms) is not :woke { fail Trouble.interrupted }
}

// A draft is an edition that's being put together out of sight.
pub trait Storage {
  // Settles which files the edition's listed folders hold in the source, unless that's been done.
  list_sources(edit self, edition: Edition) fails Trouble

  // Does that, and takes the first stat of each of the edition's source files that hasn't had one.
  // If it's cut off, the next call goes on from there. Once a file has failed, every call does.
  stat_sources(edit self, edition: Edition) fails Trouble

  // Returns the files that a version's entries stand for, with their first stats. It fails
  // with the destination's `exists` if the storage would take two of their names for one.
  source_files(self, entries: [SourceName]) -> List<SourceFile> fails Trouble

  // Takes the outgoing folder for this run, and finds what earlier runs left unfinished.
  open(edit self) fails Trouble

  has_leftovers(self) -> Bool

  // Removes some of them, and begins no more after `clearing_time`. Any that won't go are given up.
  clear_leftovers(edit self) fails Trouble

  // Returns the editions that have a folder in the outgoing one, once they're safe from a power
  // cut. That only takes a sync if the run doesn't already know them to be.
  list(edit self) -> List<Edition> fails Trouble

  // Looks at the names in an edition's folder, and reads nothing.
  look(self, edition: Edition) -> Look fails Trouble

  // Returns a file that the edition's listed folders have in the source, and its folder lacks.
  first_new_file(self, edition: Edition) -> FileName? fails Trouble

  // Only fails for trouble with the storage as a whole.
  read(edit self, edition: Edition, request: Request) -> Answer fails Trouble

  // Adds the next piece of a file to a draft, durably. It can be repeated after a failure.
  copy_piece(edit self, draft: Edition, file: SourceFile, at: Size, size: Size) fails Trouble

  // The same for its checksums, once all of those files have been copied.
  add_checksums(edit self, draft: Edition, files: [SourceFile], at: Size, size: Size) fails Trouble

  // Makes a draft appear, whole and durably, in place of any folder of the same name that's
  // incomplete or has been found damaged. It fails with the source's `changed` if one of the files
  // has. It can be repeated after a failure.
  publish(edit self, draft: Edition, files: [SourceFile], is_damaged: Bool) fails Trouble

  discard(edit self, draft: Edition) fails Trouble

  // Takes an edition out of the outgoing folder, all at once.
  retire(edit self, edition: Edition) fails Trouble

  // Returns none if the storage doesn't say.
  free_space(self) -> Int? fails Trouble

  // Keeps that much room from being filled, in place of what was kept before.
  keep_room(edit self, size: Size) fails Trouble

  // Writes that many bytes out of sight and syncs them, just to be timed.
  probe(edit self, size: Size) fails Trouble

  save_note(edit self, text: Str) fails Trouble

  // Removes the drafts that are left.
  close(edit self) fails Trouble
}

// Returns every folder on the way to the files, each of which takes a sync to publish.
pub fn subfolders_of(files: [SourceFile]) -> Set<Text> {
  claim every file in files {
    every at, byte in file.name.bytes {
      if byte == '/' { result.has(file.name[..at]) }
    }
  }

  var folders = Set<Text>()
  for file in files {
    for at, byte in file.name.bytes {
      if byte == '/' { folders.add(file.name[..at]) }
    }
  }

  folders
}
