// The source and outgoing folders on real disks.
//
// Drafts are kept in a hidden work folder inside the outgoing one, so that one rename makes a
// bundle appear or disappear. Each call opens what it needs by name, and so carries on if the
// storage is unplugged and comes back.
import io
import sha256 { Sha256 }
import unicode
import ./checksums { Entry }
import ./folders/delivered { has_file, is_as_delivered, stamp_of }
import ./folders/disk { entries_of, interruptibly }
import ./folders/leftovers { Leftover }
import ./folders/source { Source }
import ./folders/work_folder { WorkFolder, settle_removals }
import ./forecast { Edition }
import ./manifest { FileName, Files, SourceName, checksums_name, is_folder }
import ./storage { Answer, Look, Request, SourceFile, Storage, Trouble, subfolders_of }

const note_name = "NOTE.txt"

pub type Folders {
  source: Source,
  work: WorkFolder,
  lock: io.Lock? = none,
  leftovers: List<Leftover>? = none,  // The last goes first.
  synced: Set<Edition>? = none,  // what the outgoing folder is known to have after a power cut
  hashes: Map<Edition, Map<FileName, Sha256>> = Map(),  // of what's in each draft's files
  stamps: Map<Edition, io.Stat> = Map(),  // of each draft's checksums, once it has been due to move
}

pub fn Folders.new(source: Path, outgoing: Path, listed: Map<Edition, Files> = Map()) -> Folders {
  Folders { source: Source.new(source, listed), work: WorkFolder.new(outgoing) }
}

pub Folders is Storage {
  fn list_sources(edit self, edition: Edition) { @source.list_folders(edition, @work.outgoing) }

  fn survey(edit self, edition: Edition) {
    @list_sources(edition)
    @source.take_first_stats(edition)
  }

  fn inspect(self, entries: [SourceName]) -> List<SourceFile> {
    names = @source.names_for(entries)
    interruptibly(() => {
      files = @source.as_first_seen(names)

      // The list can't have such a name, but a folder can, and its copy would never come out whole.
      if entries.any(entry => is_folder(entry)) and case_twin_in(files) is some(name) {
        outgoing = @work.open_outgoing()
        if outgoing.exists(@work.name.upper_ascii()) { fail outgoing.error(name, :exists) }
      }

      files
    })
  }

  fn open(edit self) {
    if interruptibly(() => io.is_within(@source.path, @work.outgoing)) { fail Trouble.overlap }
    if @lock is none {
      @lock = interruptibly(() => lock_if_possible(@work.outgoing))
    }

    // This comes first, since they may have filled the storage.
    if @leftovers is none { @leftovers = interruptibly(() => leftovers.take_over(@work)) }
    interruptibly(() => @work.create())
  }

  fn has_leftovers(self) -> Bool { @leftovers?.is_empty() == false }

  fn clear_leftovers(edit self) {
    left = @leftovers else return
    @leftovers =
      interruptibly(() => leftovers.remove_some(io.Folder.open_to_edit(@work.outgoing), left))
  }

  fn list(edit self) -> List<Edition> {
    editions = interruptibly(() => {
      outgoing = @work.open_outgoing()
      found = delivered.editions_in(outgoing)
      if @synced != Set.of(found) { outgoing.sync() }
      found
    })

    @synced = Set.of(editions)
    editions
  }

  fn look(self, edition: Edition) -> Look {
    interruptibly(() => {
      outgoing = @work.open_outgoing()
      if delivered.shortfall(outgoing, edition, @source) is some(look) { return look }
      if @locate(outgoing, edition) is :in_view { return :written }
      if stamp_of(outgoing, edition.folder_name()) is none {
        :without_checksums
      } else {
        :with_checksums
      }
    })
  }

  fn first_new_file(self, edition: Edition) -> FileName? {
    in_source = @source.found_for(edition)
    if in_source.is_empty() { return none }
    interruptibly(
      () => delivered.first_absent(@work.open_outgoing(), edition.folder_name(), in_source)
    )
  }

  fn read(edit self, edition: Edition, request: Request) -> Answer {
    interruptibly(() => {
      answered = delivered.answer(@work.open_outgoing(), edition.folder_name(), request)

      // If the storage has just gone away, the folder isn't to blame.
      if answered is not :piece(_, _) { _ = @work.open_outgoing() }
      answered
    })
  }

  fn copy_piece(edit self, draft: Edition, file: SourceFile, at: Size, size: Size) {
    var hash = if at == 0 { Sha256.new() } else { @hash_so_far(draft, file.name, at) }
    copied = interruptibly(() => {
      claim if succeeds {
        any write_piece(_, _, place, written) returned _ { place == at and written == result }
      }

      piece = @source.read_piece(file, at, size) catch e { fail Trouble.source(e) }
      write_piece(@work.open_outgoing(), "{@work.draft_path(draft)}/{file.name}", at, piece)
      piece
    })

    hash.add(copied)
    @hashes.get_or_insert(draft, Map()).put(file.name, hash)
  }

  fn add_checksums(edit self, draft: Edition, files: [SourceFile], at: Size, size: Size) {
    piece = @piece_of_checksums(draft, files, at, size)
    _ = @stamps.swap_remove(draft)
    path = "{@work.draft_path(draft)}/{checksums_name}"
    interruptibly(() => write_piece(@work.open_outgoing(), path, at, piece))
  }

  fn publish(edit self, draft: Edition, files: [SourceFile], is_damaged: Bool) {
    // A listing can't tell by the names that a folder has been replaced.
    if edit @synced is some(editions) { editions.swap_remove(draft) }

    if @stamps.has(draft) {
      interruptibly(() => @move_again(@work.open_outgoing(), draft, files, is_damaged))
    } else {
      stamp = interruptibly(() => stamp_of(@work.open_outgoing(), @work.draft_path(draft)))
      @stamps[draft] = stamp else fail Trouble.draft_lost
      interruptibly(() => @move_into_view(@work.open_outgoing(), draft, files, is_damaged))
    }

    if edit @synced is some(editions) { editions.add(draft) }
    _ = @hashes.swap_remove(draft)
  }

  fn discard(edit self, draft: Edition) {
    interruptibly(() => @remove_draft(@work.open_outgoing(), draft))
  }

  fn retire(edit self, edition: Edition) {
    interruptibly(() => @work.retire(edition))
    if edit @synced is some(editions) { editions.swap_remove(edition) }
  }

  fn free_space(self) -> Int? {
    interruptibly(() => {
      // Some network mounts always say 0.
      if Disk.free_space(@work.open_outgoing().handle) is :ok(free) and free > 0 {
        free
      } else {
        none
      }
    })
  }

  fn keep_room(edit self, size: Size) {
    interruptibly(() => {
      spacer = @work.open_outgoing().open_to_write("{@work.name}/spacer", durable: false)
      spacer.resize(0)
      spacer.write_at(0, List.filled(size, u8(0)))
      spacer.close()
    })
  }

  fn probe(edit self, size: Size) {
    interruptibly(() => {
      outgoing = @work.open_outgoing()
      write_piece(outgoing, "{@work.name}/probe", 0, List.filled(size, u8(0)))
      outgoing.remove("{@work.name}/probe", durable: false)
    })
  }

  fn save_note(edit self, text: Str) {
    interruptibly(() => @work.open_outgoing().save(note_name, text))
  }

  fn close(edit self) { interruptibly(() => @work.remove()) }
}

fn lock_if_possible(folder: Path) -> io.Lock? {
  io.Folder.open_to_edit(folder).lock(0s) catch io.Error { reason: :unsupported, .. } { none }
}

fn Folders.piece_of_checksums(
  self,
  draft: Edition,
  files: [SourceFile],
  at: Size,
  size: Size,
) -> List<u8> {
  claim if succeeds { result.size == size }

  text = checksums.encode(files.map(file => {
    Entry { name: file.name, digest: @hash_so_far(draft, file.name, file.stat.size).digest() }
  }))

  copy text[at..][..size]
}

fn Folders.hash_so_far(self, draft: Edition, name: FileName, size: Int) -> Sha256 {
  if @hashes.get(draft)?.get(name) is some(hash) and hash.size() == size { return hash }
  fail Trouble.draft_lost
}

// An earlier try may have swapped the draft with a damaged folder. The two have the same names and
// may have the same sizes, so it's only by the stamp that they aren't swapped back.
fn Folders.move_again(
  self,
  outgoing: io.Folder,
  draft: Edition,
  files: [SourceFile],
  is_damaged: Bool,
) {
  if @locate(outgoing, draft) is :in_view { return outgoing.sync() }
  if not is_damaged { return @move_into_view(outgoing, draft, files, is_damaged) }

  if @locate(outgoing, draft) is :out_of_sight {
    @move_into_view(outgoing, draft, files, is_damaged)

    // A swap that was given up on may come late.
    if @locate(outgoing, draft) is :in_view { return }
  }

  @remove_draft(outgoing, draft)
  fail Trouble.draft_lost
}

// Stamps may change, as when the storage is unplugged and put back.
type Location = in_view | out_of_sight | unknown

fn Folders.locate(self, outgoing: io.Folder, draft: Edition) -> Location {
  stamp = @stamps.get(draft) else return :unknown
  is_in_view = stamp_of(outgoing, draft.folder_name()) == stamp
  if is_in_view == (stamp_of(outgoing, @work.draft_path(draft)) == stamp) { return :unknown }
  if is_in_view { :in_view } else { :out_of_sight }
}

// After a try at moving it, the folder that it replaced may be in its place, or beside it.
fn Folders.remove_draft(self, outgoing: io.Folder, draft: Edition) {
  if @stamps.has(draft) {
    settle_removals(outgoing, @work.name)
    outgoing.remove_tree(@work.hidden_path(draft, :replaced), durable: false)
  }

  outgoing.remove_tree(@work.draft_path(draft), durable: false)
}

// Returns a file's name that storage which ignores case would take for another's, or a subfolder's.
fn case_twin_in(files: [SourceFile]) -> FileName? {
  var taken = Set.of(subfolders_of(files).map(name => unicode.lower(name)))
  for file in files {
    name = unicode.lower(file.name)
    if taken.has(name) { return file.name }
    taken.add(name)
  }

  none
}

fn write_piece(outgoing: io.Folder, path: Str, at: Size, piece: [u8]) {
  // A piece only counts as saved once it has been written at its place, and then synced.
  claim if succeeds {
    any io.File.write_at(_, place, bytes) returned _ { place == at and bytes == piece }
  }

  claim if succeeds {
    after io.File.write_at(_, _, _) returned _ { io.File.sync returned _ }
  }

  outgoing.make_folders(path.cut_last('/').0, durable: false)
  file = outgoing.open_to_write(path, durable: false)
  size = file.size()
  if size < at { fail Trouble.draft_lost }

  // Bytes whose sync has failed still read back, but writing over them may not save them.
  if size > at {
    file.resize(at)
    file.sync()
  }

  file.write_at(at, piece)
  file.sync()
  file.close()
}

fn Folders.move_into_view(
  self,
  outgoing: io.Folder,
  draft: Edition,
  files: [SourceFile],
  is_damaged: Bool,
) {
  claim before io.Folder.rename_new(_, moved, _, _, _) {
    moved == @work.draft_path(draft) and is_ready(moved, files)
  }

  claim before io.Folder.swap(_, moved, _, _) {
    moved == @work.draft_path(draft) and is_ready(moved, files)
  }

  // What has the name is only replaced if it has been found damaged, or to lack one of the files
  // for some other reason than that the source's folders have changed.
  claim before io.Folder.swap(_, _, replaced, _) {
    replaced == draft.folder_name() and (is_damaged or was_incomplete(draft, files))
  }

  claim before io.Folder.rename(_, replaced, _, _, _) {
    replaced == draft.folder_name() and (is_damaged or was_incomplete(draft, files))
  }

  (from, to) = (@work.draft_path(draft), draft.folder_name())
  if not has_every_file(outgoing, from, files) {
    // An earlier try may have made the move, and then failed to sync it.
    if not is_damaged and has_every_file(outgoing, to, files) { return outgoing.sync() }
    fail Trouble.draft_lost
  }

  entries = outgoing.walk(from, _ => true)
  if entries.count(entry => entry.stat.kind is :file) <= files.size {
    fail outgoing.error(from, :exists)
  }

  sync_names(outgoing, from, files)
  is_replacing = outgoing.stat(to)?.kind == :folder
    and (is_damaged
      or (lacks_a_file(outgoing, to, files) and not is_as_delivered(outgoing, draft, @source)))

  // A damaged folder that came back without its checksums would pass for a whole one. This has
  // `settle_removals` sync the move, if it's left for later.
  marker = @work.hidden_path(draft, :retired)
  if is_replacing and is_damaged { outgoing.make_folders(marker, durable: false) }

  // This comes last. A durable move would begin with a sync, so its syncs are made afterward.
  @source.require_all_unchanged(files)

  var replaced: Text = from
  if not is_replacing {
    outgoing.rename_new(from, to, durable: false)
  } else if not outgoing.swap(from, to, durable: false) {
    // Not all storage can swap two folders in one step.
    replaced = @work.hidden_path(draft, :replaced)
    outgoing.rename(to, replaced, durable: false)
    outgoing.rename_new(from, to, durable: false)
  }

  outgoing.sync()
  outgoing.sync(@work.name)
  if not is_replacing { return }

  // Closing removes these in any case.
  outgoing.remove_tree(replaced, durable: false) catch _ {}
  if is_damaged {
    outgoing.remove_tree(marker, durable: false) catch _ {}
  }
}

fn sync_names(outgoing: io.Folder, draft: Str, files: [SourceFile]) {
  claim if succeeds {
    io.Folder.sync(path: draft) returned _ and every folder in subfolders_of(files) {
      any io.Folder.sync(_, path) returned _ { path == "{draft}/{folder}" }
    }
  }

  for folder in subfolders_of(files) { outgoing.sync("{draft}/{folder}") }
  outgoing.sync(draft)
}

spec fn is_ready(draft: Str, files: [SourceFile]) -> Bool {
  // Every file has been found in it, at its full size, and so have the checksums.
  is_whole =
    last has_every_file(_, checked, found) returned true and checked == draft and found == files

  // It holds as many files as the version has and one more, whichever names the storage takes to be
  // the same.
  is_counted = any io.Folder.walk(_, walked, _, _) returned entries {
    walked == draft and entries.count(entry => entry.stat.kind is :file) > files.size
  }

  // The files' names have been synced, so that a power cut can't take one out of the bundle.
  is_synced = sync_names(draft: draft, files: files) returned _

  // Each has been compared, in the source, with the run's first look at it.
  is_unchanged = Source.require_all_unchanged(files: files) returned _

  is_whole and is_counted and is_synced and is_unchanged
}

spec fn was_incomplete(edition: Edition, files: [SourceFile]) -> Bool {
  any has_file(_, looked_in, name) returned false {
    looked_in == edition.folder_name() and any file in files { file.name == name }
  } and is_as_delivered(edition: edition) returned false
}

fn lacks_a_file(outgoing: io.Folder, folder: Str, files: [SourceFile]) -> Bool {
  files.any(file => not has_file(outgoing, folder, file.name))
}

fn has_every_file(outgoing: io.Folder, folder: Str, files: [SourceFile]) -> Bool {
  claim if succeeds and result {
    every file in files {
      any io.Folder.stat(_, path) returned found {
        path == "{folder}/{file.name}"
          and found is some(stat)
          and stat.kind is :file
          and stat.size == file.stat.size
      }
    }
  }

  claim if succeeds and result {
    any io.Folder.stat(_, path) returned found {
      path == "{folder}/{checksums_name}" and found?.kind == :file
    }
  }

  checksums_size = checksums.size_for(files.map(file => file.name))
  files.all(file => has_size(outgoing, "{folder}/{file.name}", file.stat.size))
    and has_size(outgoing, "{folder}/{checksums_name}", checksums_size)
}

fn has_size(outgoing: io.Folder, path: Str, size: Int) -> Bool {
  outgoing.stat(path) is some(stat) and stat.kind is :file and stat.size == size
}
