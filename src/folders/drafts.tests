// As when the storage has been unplugged and put back.
pub fn change_stamp(edit drafts: Drafts, draft: Edition) { drafts.stamps[draft].inode = -1 }
