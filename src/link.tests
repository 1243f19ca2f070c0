// Storage that only keeps count, and takes as long as a slow link would.
import io
import sim
import tasks
import ./forecast { Edition }
import ./manifest { Bundle, FileName }
import ./samples { at_hour, source_file, subject }
import ./storage { SourceFile, Storage, Trouble }

// Each speed, in kB/s, lasts from its time until the next one's.
pub data Link {
  speeds: List<(Duration, Int)>,
  start: MonotonicTime,
  present: List<Edition> = [],
  drafts: Map<Edition, Int> = Map(),
  outage: (Duration, Duration) = (0s, 0s),
  failing: List<Edition> = [],
  capacity: Int = 1 << 50,
  published_bytes: Int = 0,
  worked_on: List<Edition> = [],
  present_at_start: List<List<Edition>> = [],  // for each of `worked_on`
}

pub fn link(speeds: [(Duration, Int)]) -> Link {
  sim.set_max_delay(0ms)
  Link { speeds: copy speeds, start: Clock.monotonic() }
}

// Each version is one file, whose name is its size in kB.
pub fn optional(place: Str, full: Int, reduced: Int? = none) -> Bundle {
  day = subject(place).day
  var bundle = Bundle { place, day, issued: at_hour(6), full: ["{full}"] }
  if reduced is some(size) { bundle.reduced = ["{size}"] }
  bundle
}

pub fn essential(place: Str, full: Int, reduced: Int? = none) -> Bundle {
  Bundle { ..optional(place, full, reduced), essential: true }
}

pub fn summary(editions: [Edition]) -> Text {
  editions.map(edition => "{edition.subject.place} {edition.version.name}").join(", ")
}

fn Link.carry(self, bytes: Int) {
  var left = bytes
  wait(10ms)
  if @outage.0 <= Clock.monotonic() - @start < @outage.1 {
    fail Trouble.destination(io.error("out", :other))
  }

  while left > 0 {
    now = Clock.monotonic() - @start
    (_, speed) = @speeds.last_where(((from, _)) => from <= now) else panic("the first is at 0s")
    step = min(left, speed * 250)
    wait(1ms * step / speed)
    left -= step
  }
}

fn Link.free(self) -> Int { @capacity - @published_bytes - @drafts.values().sum() }

fn wait(time: Duration) {
  if tasks.sleep(time) is not :woke { fail Trouble.interrupted }
}

pub Link is Storage {
  fn inspect(self, names: [FileName]) -> List<SourceFile> {
    names.map(name => {
      source_file(name, 1000 * (name.to_int() else fail Trouble.source(io.error("in", :missing))))
    })
  }

  fn open(edit self) {}
  fn list(self) -> List<Edition> { @present }

  fn copy_piece(edit self, draft: Edition, _file: SourceFile, at: Size, size: Size) {
    if @worked_on.last() != draft {
      @worked_on.push(draft)
      @present_at_start.push(@present)
    }

    expect at == @drafts.get_or_insert(draft, 0)
    if @failing.has(draft) { fail Trouble.destination(io.error("out", :other)) }
    if size > @free() { fail Trouble.destination(io.error("out", :full)) }
    @carry(size)
    @drafts[draft] = at + size
  }

  fn publish(edit self, draft: Edition, files: [SourceFile]) {
    @carry(0)
    expect @drafts.swap_remove(draft) == files.sum(file => file.stat.size)
    @published_bytes += files.sum(file => file.stat.size)
    @present.push(draft)
  }

  fn discard(edit self, draft: Edition) { _ = @drafts.swap_remove(draft) }
  fn retire(edit self, edition: Edition) { @present.retain(other => other != edition) }
  fn free_space(self) -> Int? { @free() }
  fn keep_room(edit self, _size: Size) {}
  fn save_note(edit self, _text: Str) { @carry(0) }
  fn close(edit self) { @drafts.clear() }
}
