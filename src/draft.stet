// How far the copy of one edition has got.
import ./checksums
import ./forecast { Edition }
import ./pace { Work }
import ./storage { SourceFile, subfolders_of }

const syncs_to_publish = 4  // One is for the draft's own folder, two for its move and one to spare.

// A draft that keeps failing takes rests, so that it can't hold up the others.
const failures_before_rest = 3
const losses_before_giving_way = 2
const rest_time = 2s

pub type Draft {
  pub readonly edition: Edition,
  pub readonly files: List<SourceFile>,
  pub readonly size: Int,  // with its checksums
  pub readonly bytes_done: Int = 0,
  pub readonly files_done: Size = 0,       // The checksums count as one more, which comes last.
  pub readonly is_at_fault: Bool = false,  // It has gone on failing while other copies worked.
  at: Size = 0,                            // how much of the next file is done
  checksums_size: Size,
  subfolder_count: Size,
  failures_in_a_row: Int = 0,
  losses: Int = 0,
  last_failure: MonotonicTime = MonotonicTime.distant_past(),
}

// A piece with no file is of the checksums.
pub data Piece { file: SourceFile?, at: Size, size: Size }

// Returns none if the sizes are too large to add up, as those of sparse files can be.
pub fn Draft.of(edition: Edition, take files: List<SourceFile>) -> Draft? {
  checksums_size = checksums.size_for(files.map(file => file.name))
  var size = Int(checksums_size)
  for file in files { size = try Size.of(try size.checked_add(file.stat.size)) }
  subfolder_count = subfolders_of(files).size
  Draft { edition, files, size, checksums_size, subfolder_count }
}

// Returns none when it's all been copied. An empty file has one piece, which creates it.
pub fn Draft.next_piece(self, max_size: Int) -> Piece? {
  claim if result is some(piece) { piece.size <= max_size }

  if @files_done > @files.size { return none }
  Piece { file: @files.get(@files_done), at: @at, size: min(max_size, @next_file_size() - @at) }
}

fn Draft.next_file_size(self) -> Int { @files.get(@files_done)?.stat.size else @checksums_size }

pub fn Draft.add(edit self, piece: Piece) {
  (@failures_in_a_row, @is_at_fault) = (0, false)
  @bytes_done += piece.size
  @at += piece.size
  if @at == @next_file_size() { (@files_done, @at) = (@files_done + 1, 0) }
}

pub fn Draft.is_begun(self) -> Bool { @bytes_done > 0 or @files_done > 0 }

pub fn Draft.start_over(edit self) { (@bytes_done, @files_done, @at) = (0, 0, 0) }

pub fn Draft.work_left(self) -> Work {
  Work {
    bytes: @size - @bytes_done,
    syncs: @files.size + 1 - @files_done + @subfolder_count + syncs_to_publish,
  }
}

// `last_success` is when any draft last got a step further. In an outage every draft fails.
pub fn Draft.record_failure(edit self, now: MonotonicTime, last_success: MonotonicTime) {
  if @failures_in_a_row >= failures_before_rest and last_success > @last_failure {
    @is_at_fault = true
  }

  @failures_in_a_row += 1
  @last_failure = now
}

// Some of what was copied has disappeared.
pub fn Draft.record_loss(edit self) {
  @start_over()
  @losses += 1
}

pub fn Draft.is_failing(self) -> Bool {
  @failures_in_a_row >= failures_before_rest or @losses >= losses_before_giving_way
}

pub fn Draft.is_resting(self, now: MonotonicTime, last_success: MonotonicTime) -> Bool {
  if @failures_in_a_row == 0 or not @is_failing() { return false }

  // Another try may cost a whole copy, so it waits until nothing else is getting anywhere.
  gives_way = @losses >= losses_before_giving_way
  now - (if gives_way { max(@last_failure, last_success) } else { @last_failure }) < rest_time
}
