// All that the run knows of the folders in the outgoing one, and which of them can go.
import tasks
import ./facts { Facts }
import ./forecast { Edition, Subject, best_of, is_better }
import ./manifest { Bundle, checksums_name }
import ./progress { say }
import ./reading { Finding }
import ./storage { Look, Storage, Trouble, pause }
import ./timed_reading { Allowance, TimedReading }

const tries = 3

// Emptied folders of past days never go, so there may be years of them to look into.
const longest_search = 500ms

pub type Inventory {
  listed: Set<Subject>,
  folders: Map<Subject, List<Edition>> = Map(),
  pub readonly facts: Map<Edition, Facts> = Map(),
  readings: Map<Edition, TimedReading> = Map(),  // those that have been begun, and not finished
  due: Deque<Subject> = Deque(),  // listed or newly read subjects that may have a folder to remove
  past: List<Subject> = [],  // other subjects with several folders, the latest last
  begun: Set<Edition> = Set(),  // Their removals have been begun, and not finished.
  out_of_sight: Set<Edition> = Set(),  // those of them that the last listing didn't show
  put_off: Set<Edition> = Set(),  // Their removals have failed.
  time_in_vain: Duration = 0s,  // spent on past subjects' folders that couldn't go

  // A removal of each is waiting for a reading, and it took that much of the search to find out.
  held: Map<Subject, Duration> = Map(),
}
  claim every subject, rivals in @folders { rivals.all(edition => edition.subject == subject) }

// `edition` can go if `kept` is whole.
type Removal { edition: Edition, kept: Edition }
  claim @edition.subject == @kept.subject and @edition.issued <= @kept.issued

pub fn Inventory.new(bundles: [Bundle]) -> Inventory {
  Inventory { listed: Set.of(bundles.map(bundle => bundle.subject())) }
}

// `found` is a fresh listing. It only looks into the listed subjects' folders, and into each once.
pub fn Inventory.update(edit self, storage: any Storage, found: [Edition]) {
  // The folders that are in view are just those of the listing, and the listed subjects' have all
  // been looked into.
  claim every edition: Edition { @has_in_view(edition) == found.has(edition) }

  claim if succeeds {
    every edition in found {
      if @listed.has(edition.subject) { @facts_of(edition).look is not none }
    }
  }

  @record_listing(found)
  @due = Deque.of(@listed.keys())
  @past = @folders.filter_map((subject, rivals) => {
    if rivals.size > 1 and not @listed.has(subject) { subject } else { none }
  })

  @past.sort_by(subject => subject.day)
  @put_off.clear()

  for at, edition in found {
    invariant every done in found[..at] {
      if @listed.has(done.subject) { @facts_of(done).look is not none }
    }

    if @listed.has(edition.subject) and @facts_of(edition).look is none {
      @record_look(edition, look_or_give_up(storage, edition))
    }
  }
}

fn Inventory.record_listing(edit self, found: [Edition]) {
  claim every edition: Edition { @has_in_view(edition) == found.has(edition) }

  @folders = found.group_by(edition => edition.subject)

  // One that has only been moved out of sight still takes up room, and syncs when the run closes.
  @out_of_sight.clear()
  for edition in @begun {
    invariant every other: Edition { @has_in_view(other) == found.has(other) }

    edit rivals = @folders.get_or_insert(edition.subject, [])
    if rivals.has(edition) { continue }
    rivals.insert(0, edition)
    @out_of_sight.add(edition)
  }
}

// Looks again into the subject's folders that can't be judged without listing their sources.
// Returns whether there were any.
pub fn Inventory.compare(edit self, edit storage: any Storage, subject: Subject) -> Bool {
  rivals = @folders.get(subject) else return false
  uncompared = rivals.filter(edition => @facts_of(edition).look == :uncompared)
  if uncompared.is_empty() { return false }

  for edition in uncompared { storage.list_sources(edition) }
  looks = uncompared.map(edition => look_or_give_up(storage, edition))
  for index, edition in uncompared { @record_look(edition, looks[index]) }
  @due.push_back(subject)
  true
}

pub fn Inventory.in_view(self, subject: Subject) -> List<Edition> {
  claim every edition: Edition {
    result.has(edition) == (edition.subject == subject and @has_in_view(edition))
  }

  (@folders.get(subject) else return []).filter(edition => not @out_of_sight.has(edition))
}

pub spec fn Inventory.has_in_view(self, edition: Edition) -> Bool {
  @folders.get(edition.subject)?.has(edition) == true and not @out_of_sight.has(edition)
}

pub fn Inventory.whole_folders(self, subject: Subject) -> List<Edition> {
  // A folder is held to be whole just when it looked so, and hasn't been found damaged.
  claim every edition: Edition {
    result.has(edition)
      == (edition.subject == subject and @has_in_view(edition) and @is_held_whole(edition))
  }

  @in_view(subject).filter(edition => @facts_of(edition).is_whole())
}

pub fn Inventory.facts_of(self, edition: Edition) -> Facts {
  claim result.look == @facts.get(edition)?.look and result.finding == @facts.get(edition)?.finding

  @facts.get(edition) else Facts {}
}

pub spec fn Inventory.is_held_whole(self, edition: Edition) -> Bool {
  @facts.get(edition) is some(known)
    and known.look is some(look)
    and look is not :incomplete | :uncompared
    and known.finding is none | some(:right)
}

fn Inventory.record_look(edit self, edition: Edition, look: Look) {
  edit facts = @facts.get_or_insert(edition, Facts {})
  facts.look = look
  if look is :written { facts.finding = :right }
}

// One folder that can't be read mustn't stop today's forecasts.
fn look_or_give_up(storage: any Storage, edition: Edition) -> Look {
  with_tries(() => storage.look(edition)) catch trouble {
    if trouble is :interrupted { fail trouble }
    say("couldn't look into {edition.folder_name()}: {trouble}")
    :incomplete
  }
}

pub fn Inventory.add(edit self, delivered: Edition) {
  @folders.get_or_insert(delivered.subject, []).push_unique(delivered)
  @record_look(delivered, :written)
  @due.push_back(delivered.subject)
}

// Reads the next piece of a folder. Returns whether the folder is right, once that's known.
pub fn Inventory.read(
  edit self,
  edit storage: any Storage,
  edition: Edition,
  allowance: Allowance,
) -> Bool? {
  // A folder is only found right by its own reading, and a finding is never changed by one.
  claim every other: Edition {
    @facts_of(other).finding == (old self).facts_of(other).finding
      or (other == edition
        and (old self).facts_of(other).finding is none
        and (@facts_of(other).finding != :right or TimedReading.advance returned some(:right)))
  }

  claim if succeeds and result is some(is_right) {
    is_right == (@facts_of(edition).finding == :right)
  }

  if @facts_of(edition).finding is none {
    edit reading = @readings.get_or_insert(edition, TimedReading.new(edition))
    found = try reading.advance(edit storage, allowance)
    _ = @readings.swap_remove(edition)

    // The checksums were there when it was looked into.
    finding: Finding = if found is :no_checksums { :unreadable(checksums_name) } else { found }
    say("{edition.folder_name()}: {finding}")
    @facts.get_or_insert(edition, Facts {}).finding = finding
    @due.push_back(edition.subject)
    if finding is :right { @time_in_vain -= @held.get(edition.subject) else 0s }
    @held.retain((subject, _) => subject != edition.subject)
  }

  not @facts_of(edition).is_damaged()
}

pub fn Inventory.gives_way(self, edition: Edition) -> Bool {
  @readings.get(edition) is some(reading) and reading.gives_way()
}

// Returns a folder that has to be read before another can be removed for its sake, unless its
// reading gives way.
pub fn Inventory.awaited_reading(self) -> Edition? {
  for subject, _ in @held {
    if @awaited_for(subject) is some(edition) and not @gives_way(edition) { return edition }
  }

  none
}

// Returns the reading that's closest to finishing, of those folders' and the ones that are awaited.
pub fn Inventory.closest_reading(self, unchecked: [Edition]) -> Edition? {
  wanted = unchecked + @held.filter_map((subject, _) => @awaited_for(subject))
  wanted.min_by(
    edition => @readings.get(edition).map(it => (it.cuts, it.time_needed())) else (0, 0s)
  )
}

fn Inventory.awaited_for(self, subject: Subject) -> Edition? {
  kept = (try @removal_of(subject)).kept
  if @facts_of(kept).is_unread() { kept } else { none }
}

// That folder isn't known to be there until it's delivered, or a listing shows it. If it was
// damaged, it's still taken to be so unless it's then seen to be this run's own copy.
pub fn Inventory.forget(edit self, edition: Edition) {
  if edit @folders.get(edition.subject) is some(rivals) { rivals.retain(it => it != edition) }
  if edit @facts.get(edition) is some(facts) { facts.look = none }
  @begun.swap_remove(edition)
  @out_of_sight.swap_remove(edition)
}

pub fn Inventory.retry_failed_removals(edit self) {
  for edition in @put_off {
    if @listed.has(edition.subject) {
      @due.push_back(edition.subject)
    } else {
      @past.push(edition.subject)
      @time_in_vain = 0s  // The failures may have used it all.
    }
  }

  @put_off.clear()
}

pub fn Inventory.has_removal(edit self) -> Bool { @next_removal() is not none }

// Returns how long it took, or none if nothing more can go. `patience` is for the removal itself.
// This is the only place where a folder is removed, other than to replace it.
pub fn Inventory.remove_next(
  edit self,
  edit storage: any Storage,
  patience: Duration = forever,
) -> Duration? {
  loop {
    removal = try @next_removal()
    started = Clock.monotonic()
    elapsed = @remove(edit storage, removal, patience) catch trouble {
      if trouble is :interrupted { fail trouble }
      say("couldn't remove {removal.edition.folder_name()}: {trouble}")
      @put_off.add(removal.edition)
      none
    }

    if elapsed is not none { return elapsed }
    if @listed.has(removal.kept.subject) { continue }

    spent = Clock.monotonic() - started
    @time_in_vain += spent
    if @facts_of(removal.kept).is_unread() { @held[removal.kept.subject] = spent }
  }
}

fn Inventory.next_removal(edit self) -> Removal? {
  while @due.first() is some(subject) {
    if @ready_removal(subject) is some(removal) { return removal }
    @due.pop_front()
  }

  while @time_in_vain < longest_search and @past.last() is some(subject) {
    if @ready_removal(subject) is some(removal) { return removal }
    _ = @past.pop()
  }

  none
}

fn Inventory.ready_removal(edit self, subject: Subject) -> Removal? {
  removal = try @removal_of(subject)
  if not @facts_of(removal.kept).is_unread() { return removal }
  if not @held.has(subject) { @held[subject] = 0s }
  none
}

// A folder that hasn't been looked into may be whole.
fn Inventory.removal_of(self, subject: Subject) -> Removal? {
  // Nothing goes for a damaged folder, and one that was only unreadable only goes for a better one.
  claim if result is some(removal) {
    @facts_of(removal.kept).finding is none | some(:right)
      and (is_better(removal.kept, removal.edition)
        or @facts_of(removal.edition).finding is none | some(:right | :damaged(_)))
  }

  // Nor does one that's still to be compared with its source go for anything but a better one.
  claim if result is some(removal) and @facts_of(removal.edition).look == :uncompared {
    is_better(removal.kept, removal.edition)
  }

  // There's one to make while any folder has a better one beside it, unless its removal has failed.
  claim if @folders.get(subject) is some(editions) {
    every worse in editions {
      every better in editions {
        if is_better(better, worse)
            and @facts_of(better).look is not some(:incomplete | :uncompared)
            and @facts_of(better).finding is none | some(:right)
            and not @put_off.has(worse) {
          result is not none
        }
      }
    }
  }

  rivals = try @folders.get(subject)
  if rivals.size < 2 { return none }

  kept = try best_of(rivals.filter(it => @facts_of(it).may_be_whole()))
  edition = try rivals.first_where(it => @could_go_for(kept, it) and not @put_off.has(it))
  Removal { edition, kept }
}

// A full version may only go for its reduced one if it turns out incomplete, or is surely damaged.
fn Inventory.could_go_for(self, kept: Edition, edition: Edition) -> Bool {
  facts = @facts_of(edition)
  kept.supersedes(edition)
    or (edition != kept
      and edition.issued == kept.issued
      and facts.look != :uncompared
      and (not facts.is_damaged() or facts.is_surely_damaged()))
}

fn Inventory.remove(
  edit self,
  edit storage: any Storage,
  removal: Removal,
  patience: Duration,
) -> Duration? {
  if not @is_still_due(storage, removal) { return none }

  started = Clock.monotonic()
  @begun.add(removal.edition)
  tasks.limit_waits(patience, () => with_tries(() => storage.retire(removal.edition)))
  @forget(removal.edition)
  _ = @facts.swap_remove(removal.edition)
  Clock.monotonic() - started
}

// It looks afresh, since the one that's kept may have been emptied or taken out.
fn Inventory.is_still_due(edit self, storage: any Storage, removal: Removal) -> Bool {
  @look(storage, removal.kept).is_whole()
    and @facts_of(removal.kept).is_trusted()
    and (removal.kept.supersedes(removal.edition)
      or @look(storage, removal.edition) is :incomplete
      or @facts_of(removal.edition).is_surely_damaged())
}

fn Inventory.look(edit self, storage: any Storage, edition: Edition) -> Look {
  look = with_tries(() => storage.look(edition))
  @record_look(edition, look)
  look
}

fn with_tries<R>(work: fn() -> R fails Trouble) -> R fails Trouble {
  for _ in 1..tries {
    return work() catch trouble {
      if not trouble.is_glitch() { fail trouble }
      pause()
      continue
    }
  }

  work()
}
