// Compares a bundle's folder with its checksums, a piece at a time.
import sha256 { Sha256 }
import ./checksums { Entry }
import ./manifest { FileName, checksums_name }
import ./storage { Answer, Request, Trouble, pause }

const tries = 3

// The name is that of the first bad file, which may be the checksums themselves.
pub type Finding = right | no_checksums | damaged(FileName) | unreadable(FileName)

Finding is Shown {
  fn text(self) -> Text {
    match self {
      :right => "ok"
      :no_checksums => "no checksums"
      :damaged(name) | :unreadable(name) => "damaged: {name}"
    }
  }
}

pub type Reading {
  text: List<u8> = [],                     // the checksums, as far as they've been read
  pub readonly entries: List<Entry> = [],  // It's empty until they all have.
  pub readonly files_done: Size = 0,
  at: Size = 0,  // how much of the next file is done
  hash: Sha256 = Sha256.new(),
  failures_in_a_row: Int = 0,
}

pub fn Reading.new() -> Reading { Reading {} }

// Reads one more piece, and returns none if there's more to read. A failure changes nothing.
pub fn Reading.advance(
  edit self,
  max_size: Size,
  read: fn(Request) -> Answer fails Trouble,
) -> Finding? {
  // A folder is only right once it has some files, and all of them are done.
  claim if succeeds and result == :right { @files_done == @entries.size > 0 }

  // They're done one at a time, each when its digest has been found to be the one that's listed.
  claim @files_done == old @files_done
    or (@files_done == old @files_done + 1
      and last is_digest_of(_, entry) returned true
      and entry == (old @entries)[old @files_done])

  name: FileName = if @entries.is_empty() { checksums_name } else { @entries[@files_done].name }
  match read(Request { name, at: @at, max_size }) {
    :piece(bytes, file_size) => {
      @failures_in_a_row = 0
      @at += bytes.size
      is_last = @at >= file_size
      if is_last { @at = 0 }
      if @entries.is_empty() { @add_to_checksums(bytes, is_last) } else { @add(bytes, is_last) }
    }
    :missing => if @entries.is_empty() { :no_checksums } else { :damaged(name) }
    :not_file => :damaged(name)
    :failed(reason) => {
      if reason is :denied or @failures_in_a_row + 1 >= tries { return :unreadable(name) }
      pause()
      @failures_in_a_row += 1
      none
    }
  }
}

fn Reading.add_to_checksums(edit self, bytes: [u8], is_last: Bool) -> Finding? {
  // Something else under that name may be too large to hold.
  @text.extend(bytes)
  if bytes.has(0) or not checksums.could_start_with(@text) { return :damaged(checksums_name) }
  if is_last {
    @entries = checksums.decode(@text) else return :damaged(checksums_name)
  }

  none
}

fn Reading.add(edit self, bytes: [u8], is_last: Bool) -> Finding? {
  @hash.add(bytes)
  if not is_last { return none }

  entry = @entries[@files_done]
  if not is_digest_of(@hash, entry) { return :damaged(entry.name) }
  (@files_done, @hash) = (@files_done + 1, Sha256.new())
  if @files_done == @entries.size { :right } else { none }
}

fn is_digest_of(hash: Sha256, entry: Entry) -> Bool { hash.digest() == entry.digest }
