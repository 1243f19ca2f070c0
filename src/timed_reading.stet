// A reading that has a deadline. It measures its own speed, and gives way if that's too low.
import tasks
import ./forecast { Edition }
import ./meter { Meter, pieces_to_be_sure }
import ./pace { Work, block_size }
import ./reading { Finding, Reading }
import ./storage { Request, Storage, Trouble }

const cuts_to_give_way = 2

// `patience` is how much later than expected a piece may be.
pub data Allowance { time_left: Duration, patience: Duration, max_size: Int = Int.max_value() }

pub type TimedReading {
  edition: Edition,
  reading: Reading = Reading.new(),
  meter: Meter = Meter.new(),
  files_sized: Size = 0,
  bytes_left: i128 = 0,        // of the checksums, and then of the files whose sizes are known
  late_pieces: Int = 0,        // in a row, after which it was predicted not to finish in time
  pub readonly cuts: Int = 0,  // the pieces that didn't return
}

pub fn TimedReading.new(edition: Edition) -> TimedReading { TimedReading { edition } }

pub fn TimedReading.gives_way(self) -> Bool {
  @late_pieces >= pieces_to_be_sure or @cuts >= cuts_to_give_way
}

pub fn TimedReading.time_needed(self) -> Duration {
  bytes = Int.of(@bytes_left) else return forever
  files = @reading.entries.size
  @meter.time_for(Work { bytes, syncs: 2 * files - @files_sized - @reading.files_done })
}

// Reads one more piece, and returns none if there's more to read.
pub fn TimedReading.advance(
  edit self,
  edit storage: any Storage,
  allowance: Allowance,
) -> Finding? {
  claim if succeeds and result == :right { Reading.advance returned some(:right) }

  size = @next_piece_size(allowance)
  limit = @time_for(size) * 2 + allowance.patience
  started = Clock.monotonic()
  finding = tasks.limit_waits(limit, () => {
    if @files_sized < @reading.entries.size {
      @add_size(edit storage)
    } else {
      @read(edit storage, size)
    }
  }) catch :interrupted {
    if tasks.is_canceled() { fail Trouble.interrupted }
    @cuts += 1
    @meter.doubt_speed()
    return none
  }

  is_late = @time_needed() > allowance.time_left - (Clock.monotonic() - started)
  @late_pieces = if is_late { @late_pieces + 1 } else { 0 }
  finding
}

// One that's cut off may still hold up the note.
fn TimedReading.next_piece_size(self, allowance: Allowance) -> Size {
  size = @meter.next_piece_size()
  fitting = if @time_for(size) > allowance.time_left { block_size } else { size }
  max(min(fitting, allowance.max_size), 1)
}

fn TimedReading.time_for(self, size: Size) -> Duration {
  @meter.pace.time_for(Work { bytes: size, syncs: 1 })
}

// The files' sizes come first, since the time can't be predicted without them.
fn TimedReading.add_size(edit self, edit storage: any Storage) -> Finding? {
  name = copy @reading.entries[@files_sized].name
  started = Clock.monotonic()
  match storage.read(@edition, Request { name, at: 0, max_size: 0 }) {
    :piece(_, size) => @bytes_left += size
    :missing | :not_file => return :damaged(name)
    :failed(:denied) => return :unreadable(name)
    :failed(_) => {}  // It gets its tries when it's read.
  }

  @meter.record(0, Clock.monotonic() - started)
  @files_sized += 1
  none
}

fn TimedReading.read(edit self, edit storage: any Storage, max_size: Size) -> Finding? {
  is_of_checksums = @reading.entries.is_empty()
  @reading.advance(max_size, request => {
    started = Clock.monotonic()
    answer = storage.read(@edition, request)
    if answer is :piece(bytes, file_size) {
      @meter.record(bytes.size, Clock.monotonic() - started)
      if is_of_checksums { @bytes_left = file_size - request.at }
      @bytes_left = max(@bytes_left - bytes.size, 0)  // A file may have grown.
    }

    answer
  })
}
