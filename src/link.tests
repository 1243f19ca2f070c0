// Storage that only keeps count, and takes as long as a slow link would. It makes as many syncs as
// src/folders does, and one more for the checks in a publish. They're made one at a time, so a call
// that was abandoned still holds up the next.
import io
import sha256
import sim
import tasks
import ./checksums { Entry }
import ./forecast { Edition }
import ./manifest { Bundle, FileName, SourceName, checksums_name }
import ./samples { at_hour, source_file, subject }
import ./storage { Answer, Look, Request, SourceFile, Storage, Trouble, clearing_time }

pub data Call { bytes: Int, start: Duration, end: Duration }

pub type Condition = sound | changed | unreadable | hanging

// A folder that an earlier run has left with checksums. It has one file, of zeros, unless the last
// of them has been changed.
pub data Summed { size: Size, text: List<u8>, condition: Condition, bytes_read: Size = 0 }

// Each speed, in kB/s, lasts from its time until the next one's, and so does each length of a sync.
// At a speed of 0 nothing answers.
pub data Link {
  speeds: List<(Duration, Int)>,
  syncs: List<(Duration, Duration)> = [(0s, 10ms)],
  syncs_folders: Bool = true,    // On many network mounts that takes no time.
  checking_time: Duration = 0s,  // for a draft's files, before it's published
  listing_time: Duration = 0s,   // It grows with the forecasts for past days.
  start: MonotonicTime,
  calls: List<Call> = [],
  present: List<Edition> = [],
  incomplete: List<Edition> = [],                      // `present` has only the whole ones.
  looking_time: Duration = 0s,                         // for a look into one folder
  source_folders: Map<SourceName, List<Int>> = Map(),  // the sizes of each one's files
  slow_sources: Map<Edition, Duration> = Map(),        // how long each takes to stat
  summed: Map<Edition, Summed> = Map(),
  found: Map<Edition, Condition> = Map(),  // what the reads have shown
  synced: List<Edition>? = none,
  drafts: Map<Edition, Int> = Map(),
  outage: (Duration, Duration) = (0s, 0s),
  failing: List<Edition> = [],
  failing_removals: Int = 0,  // That many fail, from the first one on.
  // Each comes in the first piece past that byte, and only once unless they recur.
  mishaps: Map<(Edition, Size), Trouble> = Map(),
  mishaps_recur: Bool = false,
  capacity: Int = 1 << 50,
  sizes: Map<Edition, Int> = Map(),  // of those that are present
  kept_room: Int = 0,
  unusable_room: Int = 0,  // It's reported as free, as under a quota.
  worked_on: List<Edition> = [],
  present_at_start: List<List<Edition>> = [],  // for each of `worked_on`
  published: List<Edition> = [],
  published_at: Map<Edition, Duration> = Map(),
  events: List<(Text, Edition)> = [],  // each change of what's being copied, read or removed
  present_at_removal: List<List<Edition>> = [],  // for each one that was begun
  copied_until: Duration = 0s,
  note: Text = "",
  notes: List<Text> = [],  // all that were saved
  // each note and kept room that any copying went on under
  while_copying: Set<(Text, Int)> = Set(),
  unsettled: Set<Edition> = Set(),  // They were moved out of sight, by removals that were cut off.
  leftovers: Int = 0,  // the files of an earlier run's unfinished copies, of 2 kB each
  removal_time: Duration = 0s,  // for one of those
  published_at_clearing: List<Edition>? = none,  // when the first one went
  is_open: Bool = false,  // There's a hidden work folder.
}

pub fn link(speeds: [(Duration, Int)]) -> Link {
  sim.set_max_delay(0ms)
  Link { speeds: copy speeds, start: Clock.monotonic() }
}

// Each version is one file, whose name is its size in kB.
pub fn optional(place: Str, full: Int, reduced: Int? = none) -> Bundle {
  day = subject(place).day
  var bundle = Bundle { place, day, issued: at_hour(6), full: ["{full}"] }
  if reduced is some(size) { bundle.reduced = ["{size}"] }
  bundle
}

pub fn essential(place: Str, full: Int, reduced: Int? = none) -> Bundle {
  Bundle { ..optional(place, full, reduced), essential: true }
}

pub fn summary(editions: [Edition]) -> Text {
  editions.map(edition => "{edition.subject.place} {edition.version.name}").join(", ")
}

// Returns the bundle with a folder as its full version, whose files have those sizes in bytes.
pub fn Link.with_folder(edit self, bundle: Bundle, sizes: [Int]) -> Bundle {
  @source_folders["{bundle.place}/"] = copy sizes
  Bundle { ..bundle, full: ["{bundle.place}/"] }
}

pub fn Link.add_summed(edit self, edition: Edition, kilobytes: Int, condition: Condition = :sound) {
  size = 1000 * kilobytes
  entry = Entry { name: "data", digest: sha256.sha256(List.filled(size, u8(0))) }
  @summed[edition] = Summed { size, text: checksums.encode([entry]), condition }
  @sizes[edition] = size
  @present.push_unique(edition)
}

pub fn Link.is_found_damaged(self, edition: Edition) -> Bool {
  @summed.has(edition) and @found.get(edition) is some(:changed | :unreadable)
}

// Returns the editions in the folder that are of that forecast or of a newer one.
pub fn Link.editions_for(self, bundle: Bundle) -> List<Edition> {
  @present.filter(
    edition => edition.subject.place == bundle.place
      and edition.issued >= bundle.issued
      and not @is_found_damaged(edition)
  )
}

pub fn Link.has_final_note(self) -> Bool { @note.contains("Bundles here") }

fn Link.record_event(edit self, action: Str, edition: Edition) {
  event = (copy action, edition)
  if @events.last() != event { @events.push(event) }
}

// Gives the hour of issue too, where it isn't the bundles' own.
pub fn Link.story(self) -> Text {
  steps = @events.map(((action, edition)) => {
    hour = (edition.issued - at_hour(0)).seconds() / 3600
    "{action} {summary([edition])}{if hour == 6 { "" } else { " {hour}h" }}"
  })

  steps.join(", ")
}

pub fn Link.now(self) -> Duration { Clock.monotonic() - @start }

// Writes that many bytes, and syncs them.
fn Link.carry(edit self, bytes: Int) {
  @answer()
  sent = @time_when_sent(@now(), bytes)
  (_, sync) = @syncs.last_where(((from, _)) => from <= sent) else panic("the first is at 0s")
  @occupy(bytes, sent + sync)
}

fn Link.occupy(edit self, bytes: Int, end: Duration) {
  @calls.push(Call { bytes, start: @now(), end })
  @answer()
  if @outage.0 <= @now() < @outage.1 { fail Trouble.destination(io.error("out", :other)) }
}

fn Link.sync_folders(edit self, count: Int) {
  for _ in 0..count {
    if @syncs_folders { @carry(0) } else { @answer() }
  }
}

// Waits until the storage is free to answer.
fn Link.answer(self) {
  wait(@time_when_sent(max(@now(), @calls.last()?.end else 0s), 0) - @now())
}

fn Link.time_when_sent(self, begun: Duration, bytes: Int) -> Duration {
  var time = begun, left = bytes
  for index, (_, speed) in @speeds {
    end = @speeds.get(index + 1).map(next => next.0) else 1000h
    if speed == 0 or end <= time {
      time = max(time, end)
      continue
    }

    done = time + 1ms * left / speed
    if done <= end { return done }
    left -= (end - time).micros() * speed / 1000
    time = end
  }

  time
}

fn Link.free(self) -> Int {
  taken = @sizes.values().sum() + @drafts.values().sum() + 2000 * @leftovers
  @capacity - taken - @note.size - @kept_room
}

fn Link.remove_leftover(edit self) {
  if @published_at_clearing is none { @published_at_clearing = @published }
  @answer()
  @leftovers -= 1
  @occupy(0, @now() + @removal_time)
}

fn Link.bytes_before(self, file: SourceFile) -> Int {
  (folder, some(index)) = file.name.cut('/') else return 0
  @source_folders["{folder}/"][..index.to_int() else panic("it's named by its place")].sum()
}

fn Link.require_room(self, size: Int) {
  if size > @free() { fail Trouble.destination(io.error("out", :full)) }
}

fn Link.meet_mishap(edit self, draft: Edition, end: Int) {
  due = @mishaps.keys().first_where(((edition, at)) => edition == draft and at < end) else return
  trouble = copy (@mishaps.get(due) else panic("it was just found"))
  if not @mishaps_recur { _ = @mishaps.swap_remove(copy due) }
  if trouble is :draft_lost { _ = @drafts.swap_remove(draft) }
  fail trouble
}

fn wait(time: Duration) {
  if tasks.sleep(time) is not :woke { fail Trouble.interrupted }
}

pub Link is Storage {
  fn list_sources(edit self, _edition: Edition) {}

  fn stat_sources(edit self, edition: Edition) {
    wait(@slow_sources.get(edition) else return)
    _ = @slow_sources.swap_remove(edition)
  }

  fn source_files(self, names: [SourceName]) -> List<SourceFile> {
    if @source_folders.get(names[0]) is some(sizes) {
      return List.filled_by(sizes.size, i => source_file("{names[0]}{i}", sizes[i]))
    }

    names.map(name => {
      source_file(name, 1000 * (name.to_int() else fail Trouble.source(io.error("in", :missing))))
    })
  }

  fn open(edit self) { @is_open = true }

  fn has_leftovers(self) -> Bool { @leftovers > 0 }

  fn clear_leftovers(edit self) {
    end = @now() + clearing_time
    while @leftovers > 0 and @now() < end { @remove_leftover() }
  }

  fn list(edit self) -> List<Edition> {
    @answer()
    wait(@listing_time)
    if @synced != @present { @sync_folders(1) }
    @synced = @present
    @present + @incomplete
  }

  fn look(self, edition: Edition) -> Look {
    @answer()
    wait(@looking_time)
    if not @present.has(edition) { return :incomplete }
    if @summed.has(edition) { return :with_checksums }
    if @published.has(edition) { :written } else { :without_checksums }
  }

  fn first_new_file(self, _edition: Edition) -> FileName? { none }

  fn read(edit self, edition: Edition, request: Request) -> Answer {
    summed = copy (@summed.get(edition) else panic("only an earlier run's checksums are read"))
    expect not @found.has(edition)
    @record_event("read", edition)
    is_data = request.name != checksums_name
    file_size = if is_data { summed.size } else { summed.text.size }
    size = min(request.max_size, file_size - request.at)
    @answer()
    wait(@looking_time)
    if is_data and size > 0 and summed.condition is :hanging { wait(forever) }
    @occupy(size, @time_when_sent(@now(), size))
    if not is_data {
      return :piece(copy summed.text[request.at..][..size], file_size)
    }

    if summed.condition is :unreadable {
      @found[edition] = :unreadable
      return :failed(:denied)
    }

    expect request.at == summed.bytes_read
    @summed[edition].bytes_read += size
    var bytes = List.filled(size, u8(0))
    if size > 0 and request.at + size == file_size {
      @found[edition] = summed.condition
      if summed.condition is :changed { bytes[size - 1] = 1 }
    }

    :piece(bytes, file_size)
  }

  fn copy_piece(edit self, draft: Edition, file: SourceFile, at_in_file: Size, size: Size) {
    at = Size(@bytes_before(file) + at_in_file)
    @record_event("copy", draft)
    if @worked_on.last() != draft {
      @worked_on.push(draft)
      @present_at_start.push(@present)
    }

    expect at == @drafts.get_or_insert(draft, 0)
    if @failing.has(draft) { fail Trouble.destination(io.error("out", :other)) }
    @meet_mishap(draft, at + size)
    @require_room(size)
    @while_copying.add((@note, @kept_room))
    @copied_until = @time_when_sent(@now(), size)
    @carry(size)
    @drafts[draft] = at + size
  }

  fn add_checksums(edit self, draft: Edition, files: [SourceFile], at: Size, size: Size) {
    @copy_piece(draft, files[0], files.sum(file => file.stat.size) + at, size)
  }

  fn publish(edit self, draft: Edition, files: [SourceFile], is_damaged: Bool) {
    expect is_damaged == @is_found_damaged(draft) or not @summed.has(draft)
    if @present.has(draft) and not @is_found_damaged(draft) {
      @sync_folders(1)
      @synced = @present
      return
    }

    wait(@checking_time)
    @sync_folders(2)
    size = files.sum(file => file.stat.size) + checksums.size_for(files.map(file => file.name))
    expect @drafts.swap_remove(draft) == size
    @while_copying.add((@note, @kept_room))
    @sizes[draft] = size
    @incomplete.retain(other => other != draft)
    _ = @summed.swap_remove(draft)
    @present.push_unique(draft)
    @published.push(draft)
    @published_at[draft] = @now()
    @sync_folders(2)
    @synced = @present
  }

  fn discard(edit self, draft: Edition) {
    @answer()
    _ = @drafts.swap_remove(draft)
  }

  fn retire(edit self, edition: Edition) {
    expect @present.any(other => {
      other.subject == edition.subject
        and (not @summed.has(other) or @found.get(other) == :sound)
        and ((other.issued, other.version is :full) > (edition.issued, edition.version is :full)
          or (other.issued == edition.issued
            and (not @present.has(edition) or @found.get(edition) == :changed)))
    })

    @present_at_removal.push(@present)
    @record_event("remove", edition)
    if @failing_removals > 0 {
      @failing_removals -= 1
      fail Trouble.destination(io.error("out", :other))
    }

    @sync_folders(1)
    @present.retain(other => other != edition)
    @incomplete.retain(other => other != edition)
    _ = @sizes.swap_remove(edition)
    _ = @summed.swap_remove(edition)
    @unsettled.add(edition)
    @sync_folders(2)
    @unsettled.swap_remove(edition)
    @synced = @present
  }

  fn free_space(self) -> Int? {
    @answer()
    @free() + @unusable_room
  }

  fn keep_room(edit self, size: Size) {
    @answer()
    @kept_room = 0
    @require_room(size)
    @kept_room = size
  }

  fn probe(edit self, size: Size) {
    @require_room(size)
    @carry(size)
  }

  // The old note's room is only freed once the new one is there.
  fn save_note(edit self, text: Str) {
    @require_room(text.size)
    @carry(text.size)
    @note = text
    @notes.push(text)
    @sync_folders(1)
  }

  fn close(edit self) {
    @answer()
    if not @unsettled.is_empty() { @sync_folders(2) }
    @drafts.clear()
    @kept_room = 0
    @is_open = false
    @sync_folders(1)
  }
}
