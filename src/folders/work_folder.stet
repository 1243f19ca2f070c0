// A run's hidden folder inside the outgoing one. Bundles are put together and taken apart there, so
// that one rename makes each appear or disappear.
import io
import ../forecast { Edition }

pub const work_prefix = ".unfinished-"

// A folder that has been taken out of view has one of these in place of "_issued-". So its name
// differs from a draft's, but is no longer, since it may be at the storage's limit already.
pub table Hidden | mark: Str {
  retired        | "_old-"   // `settle_removals` looks for this.
  replaced       | "_part-"  // It has stood aside for a draft, on storage that can't swap the two.
}

pub type WorkFolder { pub readonly outgoing: Path, pub readonly name: Text }

// Each run has one of its own, since a lock doesn't keep out a run on another machine.
pub fn WorkFolder.new(outgoing: Path) -> WorkFolder {
  WorkFolder { outgoing, name: "{work_prefix}{Random.below(1 << 32).hex(8)}" }
}

pub fn WorkFolder.create(self) { io.Folder.open_to_edit(@outgoing).make_folders(@name) }

// If the storage is unmounted, its path leads to a bare folder on another disk. That has no work
// folder, so nothing is written there and then reported as delivered.
pub fn WorkFolder.open_outgoing(self) -> io.Folder {
  outgoing = io.Folder.open_to_edit(@outgoing)
  if not outgoing.exists(@name) { fail outgoing.error(@name, :missing) }
  outgoing
}

pub fn WorkFolder.draft_path(self, draft: Edition) -> Text { "{@name}/{draft.folder_name()}" }

pub fn WorkFolder.hidden_path(self, edition: Edition, why: Hidden) -> Text {
  @draft_path(edition).replace("_issued-", why.mark)
}

// The folder is moved out of sight first, or a crash could leave part of it on show.
pub fn WorkFolder.retire(self, edition: Edition) {
  outgoing = @open_outgoing()
  hidden = @hidden_path(edition, :retired)
  outgoing.rename(edition.folder_name(), hidden) catch io.Error { reason: :missing, .. } {
    // An earlier try may have made the move, and then failed to sync it.
    sync_moves_into(outgoing, @name)
  }

  outgoing.remove_tree(hidden, durable: false)
}

pub fn WorkFolder.remove(self) {
  outgoing = io.Folder.open_to_edit(@outgoing)
  settle_removals(outgoing, @name)
  outgoing.remove_tree(@name)
}

// A retired bundle that's still in a work folder may not have had its move synced. If its files
// were deleted now, a power cut could undo the move and put what's left of it back on show.
pub fn settle_removals(outgoing: io.Folder, work: Str) {
  if outgoing.stat(work)?.kind != :folder { return }
  if outgoing.list_names(work).any(name => name.contains(Hidden.retired.mark)) {
    sync_moves_into(outgoing, work)
  }
}

fn sync_moves_into(outgoing: io.Folder, work: Str) {
  outgoing.sync(work)
  outgoing.sync()
}
