// A stall makes it seem that nothing fits, and only more copying can correct that. So work whose
// turn comes when nothing fits first lets a few more pieces be copied, as a trial of the speed.
import ./meter { pieces_to_be_sure }

// A turn is in doubt if it has come by a speed that may have had a stall in it.
pub type Turn = not_yet | in_doubt | come

pub type Progress = running | over

pub type Trial { pieces_left: Size = 0 }

pub fn Trial.new() -> Trial { Trial {} }

// Counts one step of the run, and says whether the work has to go on waiting.
pub fn Trial.count_down(edit self, turn: Turn) -> Progress {
  match turn {
    :not_yet => @pieces_left = pieces_to_be_sure
    :in_doubt if @pieces_left > 0 => @pieces_left -= 1
    :in_doubt | :come => return :over
  }

  :running
}

// No later doubt holds the work up, unless it loses its turn first.
pub fn Trial.end(edit self) { @pieces_left = 0 }
