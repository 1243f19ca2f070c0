// One bundle's state during a run.
import ./draft { Draft }
import ./forecast { Edition, Version, best_of }
import ./inventory { Inventory }
import ./manifest { Bundle }
import ./meter { Meter }
import ./plan { Candidate, Offer }

// Why a version wasn't delivered.
pub table Reason | words: Str {
  no_time        | "not enough time"
  stopped        | "the copying was stopped early"
  no_room        | "not enough room"
  unreadable     | "its files couldn't be read"
  changed        | "its files changed during the copy"
  too_large      | "too large for the storage"
  refused        | "the storage refused a name"
  storage_failed | "the storage kept failing"
  removed        | "something else took it out of the folder"
}

pub type Attempt =
  | absent  // None has been opened, or it's over. Only `Job.lacks_attempt` says whether one is due.
  | open(Draft)
  | out_of_room(Draft, needed: i128)  // It's abandoned until the storage reports that much.
  | ruled_out(Reason)

// To prepare a job is to find its source files, and open an attempt for each version that's needed.
pub type Preparation = due | gave_way | done

// The inventory is what knows the folders. The plan asks about every job before every step, so each
// holds the inventory's answer to one question, which only `take_stock` writes.
pub type Job {
  pub readonly bundle: Bundle,
  pub readonly best: Edition? = none,  // the best whole folder of the bundle's subject
  is_best_unread: Bool = false,
  pub full: Attempt = :absent,
  pub reduced: Attempt = :absent,
  pub preparation: Preparation = :due,
}

pub fn Job.new(bundle: Bundle, inventory: Inventory) -> Job {
  var job = Job { bundle }
  job.take_stock(inventory)
  job
}

pub fn Job.attempt(self, version: Version) -> edit Attempt {
  if version is :full { @full } else { @reduced }
}

pub fn Job.draft(self, version: Version) -> edit Draft {
  if edit @attempt(version) is :open(draft) { return draft }
  panic("only an open attempt is worked on")
}

// This follows each listing, a comparison or a delivery of the subject, and a reading of `best`.
// What a removal's last look finds only reaches the job at the next of those.
pub fn Job.take_stock(edit self, inventory: Inventory) {
  claim @is_there() == shows(inventory, @bundle)
  claim if @best is some(edition) { inventory.is_held_whole(edition) }

  @best = best_of(inventory.whole_folders(@bundle.subject()))
  @is_best_unread = @best is some(edition) and inventory.facts_of(edition).is_unread()
}

pub fn Job.record_reading(edit self, edition: Edition, inventory: Inventory) {
  // A folder that has been found damaged no longer counts.
  claim @best != edition or inventory.is_held_whole(edition)

  if @best == edition { @take_stock(inventory) }
}

pub spec fn shows(inventory: Inventory, bundle: Bundle) -> Bool {
  any edition: Edition {
    inventory.has_in_view(edition) and inventory.is_held_whole(edition) and serves(edition, bundle)
  }
}

spec fn serves(edition: Edition, bundle: Bundle) -> Bool {
  edition.subject.place == bundle.place
    and edition.subject.day == bundle.day
    and edition.subject.topic == bundle.topic
    and edition.issued >= bundle.issued
}

// Returns the folder that counts as the bundle, if it's still to be read.
pub fn Job.unchecked(self) -> Edition? {
  if @is_best_unread and @is_there() { @best } else { none }
}

pub fn Job.needs(self, version: Version) -> Bool {
  best = @best else return true
  @bundle.edition(version).supersedes(best)
}

pub fn Job.lacks_attempt(self, version: Version) -> Bool {
  @needs(version) and @attempt(version) is :absent and @bundle.files(version) is not none
}

pub fn Job.open_attempts<E>(edit self, attempt_at: fn(Bundle, Version) -> Attempt fails E) {
  for version in Version.all {
    if @lacks_attempt(version) { @attempt(version) = attempt_at(@bundle, version) }
  }
}

// Whether there's a version to copy whose files are still to be found.
pub fn Job.awaits_preparation(self) -> Bool {
  @preparation is not :done and Version.all.any(version => @lacks_attempt(version))
}

// Whether the folder has either version of this forecast, or a newer one.
pub fn Job.is_there(self) -> Bool { @best is some(edition) and edition.issued >= @bundle.issued }

pub fn Job.is_missing_essential(self) -> Bool { @bundle.essential and not @is_there() }

pub fn Job.reopen_what_fits(edit self, room: Int) {
  for version in Version.all {
    if @attempt(version) is :out_of_room(draft, needed) and needed <= room {
      @attempt(version) = :open(draft)
    }
  }
}

pub fn Job.has_copying(self) -> Bool { @full is :open(_) or @reduced is :open(_) }

pub fn Job.is_out_of_room(self) -> Bool {
  @full is :out_of_room(_, _) or @reduced is :out_of_room(_, _)
}

pub fn Job.bytes_in_drafts(self) -> Int { @full.bytes_done() + @reduced.bytes_done() }

fn Attempt.bytes_done(self) -> Int {
  if self is :open(draft) { draft.bytes_done } else { 0 }
}

pub fn Job.candidate(
  self,
  meter: Meter,
  now: MonotonicTime,
  last_success: MonotonicTime,
) -> Candidate {
  claim describes(result, self)

  Candidate {
    is_essential: @bundle.essential,
    is_there: @is_there(),
    full: @full.offer(meter, now, last_success),
    reduced: @reduced.offer(meter, now, last_success),
  }
}

// The plan is told the truth about a bundle, and is offered every version that's still open.
pub spec fn describes(candidate: Candidate, job: Job) -> Bool {
  candidate.is_essential == job.bundle.essential
    and candidate.is_there == (job.best is some(best) and best.issued >= job.bundle.issued)
    and is_offer_of(candidate.full, job.full)
    and is_offer_of(candidate.reduced, job.reduced)
}

spec fn is_offer_of(offer: Offer?, attempt: Attempt) -> Bool {
  if attempt is :open(draft) { offer?.size == draft.size } else { offer is none }
}

fn Attempt.offer(self, meter: Meter, now: MonotonicTime, last_success: MonotonicTime) -> Offer? {
  :open(draft) = self else return none
  work = draft.work_left()
  Offer {
    version: draft.edition.version,
    time: meter.time_for(work),
    best_case: meter.best_case_for(work),
    size: draft.size,
    is_resting: draft.is_resting(now, last_success),
    is_at_fault: draft.is_at_fault,
  }
}
