// Copies bundles a piece at a time, and asks for a new plan after each piece.
import printf
import ./draft { Draft }
import ./forecast { Edition, Version }
import ./job { Attempt, Job, Reason }
import ./manifest { Bundle }
import ./meter { Meter }
import ./plan
import ./progress { say }
import ./storage { Storage, Trouble, pause }

pub type Courier {
  pub readonly jobs: List<Job>,
  meter: Meter = Meter.new(),
  room: Int?,  // the storage's free space, counting what the drafts take up as free
  in_hand: Edition? = none,
  last_success: MonotonicTime = MonotonicTime.distant_past(),
}

// `bundles` are in order of importance, and `present` is what the outgoing folder has.
pub fn Courier.survey(storage: any Storage, bundles: [Bundle], present: [Edition]) -> Courier {
  var jobs = List<Job>()
  for bundle in bundles {
    var job = Job { bundle, present: [] }
    job.look_at(present)
    for version in Version.all {
      if job.needs(version) { job.attempt(version) = prepare(storage, bundle, version) }
    }

    jobs.push(job)
  }

  Courier { jobs, room: storage.free_space() }
}

// Brings the jobs up to date with what the outgoing folder really has.
pub fn Courier.look_at(edit self, present: [Edition]) {
  for edit job in @jobs { job.look_at(present) }
}

fn prepare(storage: any Storage, bundle: Bundle, version: Version) -> Attempt {
  edition = bundle.edition(version)
  names = bundle.files(version) else return :needless
  files = storage.inspect(names) catch Trouble.source(e) {
    say("abandoning {edition}: {e}")
    return :ruled_out(:unreadable)
  }

  :open(Draft.of(edition, files) else return :ruled_out(:too_large))
}

// Returns when there's nothing left to copy, or at the cutoff. A bundle that drops out of the plan
// keeps its draft, and goes on from there if the speed brings it back.
pub fn Courier.copy_until(edit self, edit storage: any Storage, cutoff: MonotonicTime) {
  loop {
    now = Clock.monotonic()
    if now >= cutoff { return }

    match plan.choose(@jobs.map(job => job.candidate(@meter, now)), cutoff - now, @room) {
      :advance(index, version) => {
        @announce(@jobs[index].bundle.edition(version), cutoff - now)
        @advance(edit storage, index, version) catch trouble {
          @recover(edit storage, index, version, trouble)
        }
      }
      :pause => pause()
      :stop => return
    }
  }
}

fn Courier.announce(edit self, edition: Edition, time_left: Duration) {
  if @in_hand == edition { return }
  action = match @in_hand {
    none => "copying"
    some(last) if last.subject != edition.subject => "setting {last} aside for"
    some(_) => if edition.version is :reduced { "downgrading to" } else { "going back to" }
  }

  var line = "{action} {edition}: {time_left.seconds()}s left"
  if @meter.pace.throughput() is some(speed) {
    line += " at {printf.format_size(speed, :decimal)}/s"
  }

  say(line)
  @in_hand = edition
}

fn Courier.advance(edit self, edit storage: any Storage, index: Size, version: Version) {
  edit draft = @jobs[index].draft(version)
  if draft.next_piece(@meter.next_piece_size()) is some(piece) {
    started = Clock.monotonic()
    storage.copy_piece(draft.edition, piece.file, piece.at, piece.size)
    @meter.record(piece.size, Clock.monotonic() - started)
    draft.add(piece)
    @last_success = Clock.monotonic()
  } else {
    storage.publish(draft.edition, draft.files)
    @finish(edit storage, index, version)
  }
}

fn Courier.recover(
  edit self,
  edit storage: any Storage,
  index: Size,
  version: Version,
  trouble: Trouble,
) {
  if trouble is :interrupted { fail trouble }

  is_full = trouble is :destination(e) and e.reason is :full
  if is_full and @discard_other_drafts(edit storage, @jobs[index].bundle.edition(version)) {
    return
  }

  edit draft = @jobs[index].draft(version)
  if reason_to_abandon(trouble) is some(reason) {
    say("abandoning {draft.edition}: {trouble}")
    return @end_attempt(edit storage, index, version, :ruled_out(reason))
  }

  if not draft.is_failing() { say("will try {draft.edition} again: {trouble}") }
  if trouble is :draft_lost { draft.start_over() }
  draft.record_failure(Clock.monotonic(), @last_success)
  pause()
}

// Makes room for one draft, and returns whether there was any to make.
fn Courier.discard_other_drafts(edit self, edit storage: any Storage, kept: Edition) -> Bool {
  var made_room = false
  for edit job in @jobs {
    for version in Version.all {
      if edit job.attempt(version) is :open(draft) and draft.edition != kept and draft.is_begun() {
        draft.start_over()
        storage.discard(draft.edition) catch _ { continue }
        made_room = true
      }
    }
  }

  made_room
}

// Any other trouble may pass, as when the storage is unplugged and put back.
fn reason_to_abandon(trouble: Trouble) -> Reason? {
  match trouble {
    :source(e) => if e.reason is :changed { :changed } else { :unreadable }
    :destination(e) if e.reason is :full => :no_room
    :destination(e) if e.reason is :too_large => :too_large
    :destination(e) if e.reason is :invalid | :exists => :refused
    :destination(_) | :draft_lost | :interrupted => none
  }
}

fn Courier.finish(edit self, edit storage: any Storage, index: Size, version: Version) {
  edition = @jobs[index].bundle.edition(version)
  @jobs[index].present.push(edition)
  @jobs[index].attempt(version) = :needless
  @in_hand = none
  say("delivered {edition}")

  if version is :full { @end_attempt(edit storage, index, :reduced, :needless) }
  retire_outdated(edit storage, edit @jobs[index].present)

  free = storage.free_space() catch _ { none }
  @room = free.map(bytes => bytes + @jobs.sum(job => job.bytes_in_drafts()))
}

fn Courier.end_attempt(
  edit self,
  edit storage: any Storage,
  index: Size,
  version: Version,
  take ending: Attempt,
) {
  :open(draft) = replace(edit @jobs[index].attempt(version), ending) else return
  if @in_hand == draft.edition { @in_hand = none }
  storage.discard(draft.edition) catch _ {}  // Closing the storage removes it in any case.
}

// This is the only place where a forecast is removed from the outgoing folder.
pub fn retire_outdated(edit storage: any Storage, edit present: List<Edition>) {
  for edition in forecast.outdated(present) {
    storage.retire(edition) catch trouble {
      say("couldn't remove the outdated {edition.folder_name()}: {trouble}")
      continue
    }

    present.retain(other => other != edition)
  }
}
