// Puts bundles together in the work folder, a piece at a time, and moves each into view once it's
// whole.
import io
import sha256 { Sha256 }
import ../checksums { Entry }
import ../forecast { Edition }
import ../manifest { FileName, checksums_name }
import ../storage { SourceFile, Trouble, subfolders_of }
import ./delivered { has_file, is_as_delivered, stamp_of }
import ./disk { interruptibly }
import ./source { Source }
import ./work_folder { WorkFolder, settle_removals }

pub type Drafts {
  work: WorkFolder,
  hashes: Map<Edition, Map<FileName, Sha256>> = Map(),  // of what's in each one's files
  stamps: Map<Edition, io.Stat> = Map(),                // of each one that has been due to move
}

pub fn Drafts.new(work: WorkFolder) -> Drafts { Drafts { work } }

pub fn Drafts.copy_piece(
  edit self,
  source: Source,
  draft: Edition,
  file: SourceFile,
  at: Size,
  size: Size,
) {
  claim before write_piece(_, _, _, piece) { piece.size == size }

  var hash = if at == 0 { Sha256.new() } else { @hash_so_far(draft, file.name, at) }
  copied = interruptibly(() => {
    claim if succeeds {
      any write_piece(_, _, place, written) returned _ { place == at and written == result }
    }

    piece = source.read_piece(file, at, size) catch e { fail Trouble.source(e) }
    write_piece(@work.open_outgoing(), "{@work.draft_path(draft)}/{file.name}", at, piece)
    piece
  })

  hash.add(copied)
  @hashes.get_or_insert(draft, Map()).put(file.name, hash)
}

pub fn Drafts.add_checksums(edit self, draft: Edition, files: [SourceFile], at: Size, size: Size) {
  claim before write_piece(_, _, _, piece) { piece.size == size }

  piece = @piece_of_checksums(draft, files, at, size)
  _ = @stamps.swap_remove(draft)
  path = "{@work.draft_path(draft)}/{checksums_name}"
  interruptibly(() => write_piece(@work.open_outgoing(), path, at, piece))
}

fn Drafts.piece_of_checksums(
  self,
  draft: Edition,
  files: [SourceFile],
  at: Size,
  size: Size,
) -> List<u8> {
  claim if succeeds { result.size == size }

  text = checksums.encode(files.map(file => {
    Entry { name: file.name, digest: @hash_so_far(draft, file.name, file.stat.size).digest() }
  }))

  copy text[at..][..size]
}

fn Drafts.hash_so_far(self, draft: Edition, name: FileName, size: Int) -> Sha256 {
  if @hashes.get(draft)?.get(name) is some(hash) and hash.size() == size { return hash }
  fail Trouble.draft_lost
}

pub fn write_piece(outgoing: io.Folder, path: Str, at: Size, piece: [u8]) {
  // A piece only counts as saved once it has been written at its place, and then synced.
  claim if succeeds {
    any io.File.write_at(_, place, bytes) returned _ { place == at and bytes == piece }
  }

  claim if succeeds {
    after io.File.write_at(_, _, _) returned _ { io.File.sync returned _ }
  }

  outgoing.make_folders(path.cut_last('/').0, durable: false)
  file = outgoing.open_to_write(path, durable: false)
  size = file.size()
  if size < at { fail Trouble.draft_lost }

  // Bytes whose sync has failed still read back, but writing over them may not save them.
  if size > at {
    file.resize(at)
    file.sync()
  }

  file.write_at(at, piece)
  file.sync()
  file.close()
}

pub fn Drafts.publish(
  edit self,
  source: Source,
  draft: Edition,
  files: [SourceFile],
  is_damaged: Bool,
) {
  if @stamps.has(draft) {
    interruptibly(() => @move_again(@work.open_outgoing(), source, draft, files, is_damaged))
  } else {
    stamp = interruptibly(() => stamp_of(@work.open_outgoing(), @work.draft_path(draft)))
    @stamps[draft] = stamp else fail Trouble.draft_lost
    interruptibly(() => @move_into_view(@work.open_outgoing(), source, draft, files, is_damaged))
  }

  _ = @hashes.swap_remove(draft)
}

fn Drafts.move_into_view(
  self,
  outgoing: io.Folder,
  source: Source,
  draft: Edition,
  files: [SourceFile],
  is_damaged: Bool,
) {
  claim before io.Folder.rename_new(_, moved, _, _, _) {
    moved == @work.draft_path(draft) and is_ready(moved, files)
  }

  claim before io.Folder.swap(_, moved, _, _) {
    moved == @work.draft_path(draft) and is_ready(moved, files)
  }

  // What has the name is only replaced if it has been found damaged, or to lack one of the files
  // for some other reason than that the source's folders have changed.
  claim before io.Folder.swap(_, _, replaced, _) {
    replaced == draft.folder_name() and (is_damaged or was_incomplete(draft, files))
  }

  claim before io.Folder.rename(_, replaced, _, _, _) {
    replaced == draft.folder_name() and (is_damaged or was_incomplete(draft, files))
  }

  (from, to) = (@work.draft_path(draft), draft.folder_name())
  if not has_every_file(outgoing, from, files) {
    // An earlier try may have made the move, and then failed to sync it.
    if not is_damaged and has_every_file(outgoing, to, files) { return outgoing.sync() }
    fail Trouble.draft_lost
  }

  entries = outgoing.walk(from, _ => true)
  if entries.count(entry => entry.stat.kind is :file) <= files.size {
    fail outgoing.error(from, :exists)
  }

  sync_names(outgoing, from, files)
  is_replacing = outgoing.stat(to)?.kind == :folder
    and (is_damaged
      or (lacks_a_file(outgoing, to, files) and not is_as_delivered(outgoing, draft, source)))

  // A damaged folder that came back without its checksums would pass for a whole one. This has
  // `settle_removals` sync the move, if it's left for later.
  marker = @work.hidden_path(draft, :retired)
  if is_replacing and is_damaged { outgoing.make_folders(marker, durable: false) }

  // This comes last. A durable move would begin with a sync, so its syncs are made afterward.
  source.require_all_unchanged(files)

  var replaced: Text = from
  if not is_replacing {
    outgoing.rename_new(from, to, durable: false)
  } else if not outgoing.swap(from, to, durable: false) {
    // Not all storage can swap two folders in one step.
    replaced = @work.hidden_path(draft, :replaced)
    outgoing.rename(to, replaced, durable: false)
    outgoing.rename_new(from, to, durable: false)
  }

  outgoing.sync()
  outgoing.sync(@work.name)
  if not is_replacing { return }

  // Closing removes these in any case.
  outgoing.remove_tree(replaced, durable: false) catch _ {}
  if is_damaged {
    outgoing.remove_tree(marker, durable: false) catch _ {}
  }
}

spec fn is_ready(draft: Str, files: [SourceFile]) -> Bool {
  // Every file has been found in it, at its full size, and so have the checksums.
  is_whole =
    last has_every_file(_, checked, found) returned true and checked == draft and found == files

  // It holds as many files as the version has and one more, whichever names the storage takes to be
  // the same.
  is_counted = any io.Folder.walk(_, walked, _, _) returned entries {
    walked == draft and entries.count(entry => entry.stat.kind is :file) > files.size
  }

  // The files' names have been synced, so that a power cut can't take one out of the bundle.
  is_synced = sync_names(draft: draft, files: files) returned _

  // Each has been compared, in the source, with its first stat.
  is_unchanged = Source.require_all_unchanged(files: files) returned _

  is_whole and is_counted and is_synced and is_unchanged
}

spec fn was_incomplete(edition: Edition, files: [SourceFile]) -> Bool {
  any has_file(_, looked_in, name) returned false {
    looked_in == edition.folder_name() and any file in files { file.name == name }
  } and is_as_delivered(edition: edition) returned false
}

fn has_every_file(outgoing: io.Folder, folder: Str, files: [SourceFile]) -> Bool {
  claim if succeeds and result {
    every file in files {
      any io.Folder.stat(_, path) returned found {
        path == "{folder}/{file.name}"
          and found is some(stat)
          and stat.kind is :file
          and stat.size == file.stat.size
      }
    }
  }

  claim if succeeds and result {
    any io.Folder.stat(_, path) returned found {
      path == "{folder}/{checksums_name}" and found?.kind == :file
    }
  }

  checksums_size = checksums.size_for(files.map(file => file.name))
  files.all(file => has_size(outgoing, "{folder}/{file.name}", file.stat.size))
    and has_size(outgoing, "{folder}/{checksums_name}", checksums_size)
}

fn has_size(outgoing: io.Folder, path: Str, size: Int) -> Bool {
  outgoing.stat(path) is some(stat) and stat.kind is :file and stat.size == size
}

fn lacks_a_file(outgoing: io.Folder, folder: Str, files: [SourceFile]) -> Bool {
  files.any(file => not has_file(outgoing, folder, file.name))
}

fn sync_names(outgoing: io.Folder, draft: Str, files: [SourceFile]) {
  claim if succeeds {
    io.Folder.sync(path: draft) returned _ and every folder in subfolders_of(files) {
      any io.Folder.sync(_, path) returned _ { path == "{draft}/{folder}" }
    }
  }

  for folder in subfolders_of(files) { outgoing.sync("{draft}/{folder}") }
  outgoing.sync(draft)
}

// An earlier try may have swapped the draft with a damaged folder. The two have the same names and
// may have the same sizes, so it's only by the stamp that they aren't swapped back.
fn Drafts.move_again(
  self,
  outgoing: io.Folder,
  source: Source,
  draft: Edition,
  files: [SourceFile],
  is_damaged: Bool,
) {
  if @locate(outgoing, draft) is :in_view { return outgoing.sync() }
  if not is_damaged {
    return @move_into_view(outgoing, source, draft, files, is_damaged)
  }

  if @locate(outgoing, draft) is :out_of_sight {
    @move_into_view(outgoing, source, draft, files, is_damaged)

    // A swap that was given up on may come late.
    if @locate(outgoing, draft) is :in_view { return }
  }

  @remove(outgoing, draft)
  fail Trouble.draft_lost
}

// Stamps may change, as when the storage is unplugged and put back.
type Location = in_view | out_of_sight | unknown

fn Drafts.locate(self, outgoing: io.Folder, draft: Edition) -> Location {
  stamp = @stamps.get(draft) else return :unknown
  is_in_view = stamp_of(outgoing, draft.folder_name()) == stamp
  if is_in_view == (stamp_of(outgoing, @work.draft_path(draft)) == stamp) { return :unknown }
  if is_in_view { :in_view } else { :out_of_sight }
}

// Whether the edition's folder is this run's own copy.
pub fn Drafts.is_in_view(self, outgoing: io.Folder, edition: Edition) -> Bool {
  @locate(outgoing, edition) is :in_view
}

// After a try at moving it, the folder that it replaced may be in its place, or beside it.
pub fn Drafts.remove(self, outgoing: io.Folder, draft: Edition) {
  if @stamps.has(draft) {
    settle_removals(outgoing, @work.name)
    outgoing.remove_tree(@work.hidden_path(draft, :replaced), durable: false)
  }

  outgoing.remove_tree(@work.draft_path(draft), durable: false)
}
