// The source and outgoing folders on real disks. Each job has a module in folders/:
// - `source` reads the source folder.
// - `delivered` judges and reads the bundles' folders that are in view.
// - `drafts` puts new ones together and publishes them.
// - `work_folder` is where that happens, out of sight, and where outdated ones are taken apart.
// - `leftovers` clears the work folders of earlier runs.
//
// Each call opens what it needs by name, and so carries on if the storage is unplugged and comes
// back.
import io
import unicode
import ./folders/delivered
import ./folders/disk { interruptibly }
import ./folders/drafts { Drafts, write_piece }
import ./folders/leftovers { Leftover }
import ./folders/source { Source }
import ./folders/work_folder { WorkFolder }
import ./forecast { Edition }
import ./manifest { FileName, Files, SourceName, is_folder }
import ./storage { Answer, Look, Request, SourceFile, Storage, Trouble, subfolders_of }

const note_name = "NOTE.txt"

pub type Folders {
  source: Source,
  work: WorkFolder,
  drafts: Drafts,
  lock: io.Lock? = none,
  leftovers: List<Leftover>? = none,  // The last goes first.
  synced: Set<Edition>? = none,       // what the outgoing folder is known to have after a power cut
}

pub fn Folders.new(source: Path, outgoing: Path, listed: Map<Edition, Files> = Map()) -> Folders {
  work = WorkFolder.new(outgoing)
  Folders { source: Source.new(source, listed), work, drafts: Drafts.new(work) }
}

pub Folders is Storage {
  fn list_sources(edit self, edition: Edition) { @source.list_folders(edition, @work.outgoing) }

  fn stat_sources(edit self, edition: Edition) {
    @list_sources(edition)
    @source.take_first_stats(edition)
  }

  fn source_files(self, entries: [SourceName]) -> List<SourceFile> {
    names = @source.names_for(entries)
    interruptibly(() => {
      files = @source.as_first_seen(names)

      // The list can't have such a name, but a folder can, and its copy would never come out whole.
      if entries.any(entry => is_folder(entry)) and case_twin_in(files) is some(name) {
        outgoing = @work.open_outgoing()
        if outgoing.exists(@work.name.upper_ascii()) { fail outgoing.error(name, :exists) }
      }

      files
    })
  }

  fn open(edit self) {
    if interruptibly(() => io.is_within(@source.path, @work.outgoing)) { fail Trouble.overlap }
    if @lock is none {
      @lock = interruptibly(() => lock_if_possible(@work.outgoing))
    }

    // This comes first, since they may have filled the storage.
    if @leftovers is none { @leftovers = interruptibly(() => leftovers.take_over(@work)) }
    interruptibly(() => @work.create())
  }

  fn has_leftovers(self) -> Bool { @leftovers?.is_empty() == false }

  fn clear_leftovers(edit self) {
    left = @leftovers else return
    @leftovers =
      interruptibly(() => leftovers.remove_some(io.Folder.open_to_edit(@work.outgoing), left))
  }

  fn list(edit self) -> List<Edition> {
    editions = interruptibly(() => {
      outgoing = @work.open_outgoing()
      found = delivered.editions_in(outgoing)
      if @synced != Set.of(found) { outgoing.sync() }
      found
    })

    @synced = Set.of(editions)
    editions
  }

  fn look(self, edition: Edition) -> Look {
    interruptibly(() => {
      outgoing = @work.open_outgoing()
      if delivered.shortfall(outgoing, edition, @source) is some(look) { return look }
      if @drafts.is_in_view(outgoing, edition) { return :written }
      if delivered.stamp_of(outgoing, edition.folder_name()) is none {
        :without_checksums
      } else {
        :with_checksums
      }
    })
  }

  fn first_new_file(self, edition: Edition) -> FileName? {
    in_source = @source.found_for(edition)
    if in_source.is_empty() { return none }
    interruptibly(
      () => delivered.first_absent(@work.open_outgoing(), edition.folder_name(), in_source)
    )
  }

  fn read(edit self, edition: Edition, request: Request) -> Answer {
    interruptibly(() => {
      answered = delivered.answer(@work.open_outgoing(), edition.folder_name(), request)

      // If the storage has just gone away, the folder isn't to blame.
      if answered is not :piece(_, _) { _ = @work.open_outgoing() }
      answered
    })
  }

  fn copy_piece(edit self, draft: Edition, file: SourceFile, at: Size, size: Size) {
    @drafts.copy_piece(@source, draft, file, at, size)
  }

  fn add_checksums(edit self, draft: Edition, files: [SourceFile], at: Size, size: Size) {
    @drafts.add_checksums(draft, files, at, size)
  }

  fn publish(edit self, draft: Edition, files: [SourceFile], is_damaged: Bool) {
    // A listing can't tell by the names that a folder has been replaced.
    if edit @synced is some(editions) { editions.swap_remove(draft) }
    @drafts.publish(@source, draft, files, is_damaged)
    if edit @synced is some(editions) { editions.add(draft) }
  }

  fn discard(edit self, draft: Edition) {
    interruptibly(() => @drafts.remove(@work.open_outgoing(), draft))
  }

  fn retire(edit self, edition: Edition) {
    interruptibly(() => @work.retire(edition))
    if edit @synced is some(editions) { editions.swap_remove(edition) }
  }

  fn free_space(self) -> Int? {
    interruptibly(() => {
      // Some network mounts always say 0.
      if Disk.free_space(@work.open_outgoing().handle) is :ok(free) and free > 0 {
        free
      } else {
        none
      }
    })
  }

  fn keep_room(edit self, size: Size) {
    interruptibly(() => {
      spacer = @work.open_outgoing().open_to_write("{@work.name}/spacer", durable: false)
      spacer.resize(0)
      spacer.write_at(0, List.filled(size, u8(0)))
      spacer.close()
    })
  }

  fn probe(edit self, size: Size) {
    interruptibly(() => {
      outgoing = @work.open_outgoing()
      write_piece(outgoing, "{@work.name}/probe", 0, List.filled(size, u8(0)))
      outgoing.remove("{@work.name}/probe", durable: false)
    })
  }

  fn save_note(edit self, text: Str) {
    interruptibly(() => @work.open_outgoing().save(note_name, text))
  }

  fn close(edit self) { interruptibly(() => @work.remove()) }
}

fn lock_if_possible(folder: Path) -> io.Lock? {
  io.Folder.open_to_edit(folder).lock(0s) catch io.Error { reason: :unsupported, .. } { none }
}

// Returns a file's name that storage which ignores case would take for another's, or a subfolder's.
fn case_twin_in(files: [SourceFile]) -> FileName? {
  var taken = Set.of(subfolders_of(files).map(name => unicode.lower(name)))
  for file in files {
    name = unicode.lower(file.name)
    if taken.has(name) { return file.name }
    taken.add(name)
  }

  none
}
