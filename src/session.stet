// One run from start to finish: the provisional note, the copying, the final note and tidying up.
import tasks
import ./courier { Courier, cut_off, time_for_optional_files }
import ./forecast { Edition, Version }
import ./inventory { Inventory }
import ./job { Reason }
import ./manifest { Bundle }
import ./meter { Meter }
import ./note
import ./progress { say }
import ./reserve { Reserve }
import ./storage { Storage, Trouble, pause }
import ./timed_reading { Allowance }

pub type Outcome =
  | essentials_delivered
  | essentials_omitted
  | not_started(Trouble)
  | no_final_note(Trouble)

pub fn run(edit storage: any Storage, bundles: [Bundle], deadline: MonotonicTime) -> Outcome {
  // It outlasts each try at starting, so that no folder is read twice.
  var inventory = Inventory.new(bundles)

  // A signal only ends the copying. The climbers still get their note.
  var courier = tasks.uncanceled(forever, () => {
    until(deadline, Trouble.is_glitch, () => stat_all_sources(edit storage, bundles, deadline))
    until(deadline, Trouble.is_glitch, () => start(edit storage, edit inventory, bundles, deadline))
  }) catch trouble {
    // `trouble` is what matters.
    tasks.uncanceled(forever, () => until(deadline, _ => false, () => storage.close())) catch _ {}
    return :not_started(trouble)
  }

  loop {
    courier.copy_bundles(edit storage) catch _ {}  // It deals with all other trouble itself.
    if courier.has_copying() { say("no more time for copying") }

    reason = cut_off()
    text = tasks.uncanceled(
      forever,
      () => until(deadline, _ => true, () => leave_note(edit storage, edit courier, reason)),
    ) catch trouble {
      return :no_final_note(trouble)
    }

    if not has_recovered(edit storage, edit courier) {
      return finish(edit storage, edit courier, text, deadline)
    }

    resume(edit storage, edit courier, bundles)
  }
}

// The delay that ended the copying may not last. The final note stays in place until that's known.
fn has_recovered(edit storage: any Storage, edit courier: Courier) -> Bool {
  while courier.has_work() and courier.reserve.has_time_to_probe(Clock.monotonic()) {
    probe_time = until(
      courier.reserve.last_cutoff(),
      _ => true,
      () => courier.probe(edit storage),
    ) catch _ {
      return false
    }

    if courier.reserve.has_time_to_resume(Clock.monotonic(), probe_time) { return true }
    pause() catch _ { return false }
  }

  false
}

// The final note would go out of date, so the provisional one is put back.
fn resume(edit storage: any Storage, edit courier: Courier, bundles: [Bundle]) {
  say("the storage has recovered")
  until(
    courier.reserve.cutoff(),
    _ => true,
    () => {
      save_note(edit storage, edit courier.reserve, note.provisional(Clock.now(), bundles))
      storage.keep_room(note.max_size(bundles) + note.extra_size(courier.jobs, courier.inventory))
    },
  ) catch _ {}  // Time is up or a signal came, so the final note is next.

  courier.catch_up(storage)
}

fn finish(
  edit storage: any Storage,
  edit courier: Courier,
  text: Str,
  deadline: MonotonicTime,
) -> Outcome {
  // If nobody is reading, a long note's lines would otherwise add up to more time than is left.
  tasks.uncanceled(
    max(deadline - Clock.monotonic(), 0s) / 2,
    () => for line in "\n{text}".lines() { say(line) },
  )

  tidy(edit storage, edit courier, deadline) catch trouble {
    say("the next run will have to tidy up: {trouble}")
  }

  is_short = courier.jobs.any(job => job.is_missing_essential())
  if is_short { :essentials_omitted } else { :essentials_delivered }
}

// Does the work, and tries again after any trouble that's worth it, but gives up at `end`.
fn until<R>(
  end: MonotonicTime,
  is_worth_retrying: fn(Trouble) -> Bool,
  work: fn() -> R fails Trouble,
) -> R fails Trouble {
  tasks.limit_waits(
    max(end - Clock.monotonic(), 0s),
    () => loop {
      return work() catch trouble {
        if not is_worth_retrying(trouble) { fail trouble }
        pause() catch _ { fail trouble }
        continue
      }
    },
  )
}

// A file's copy is of how it was at its first stat, so that comes before any wait for a sync. It
// takes in the bundles that are there already, since one of those may turn out to be damaged.
fn stat_all_sources(edit storage: any Storage, bundles: [Bundle], deadline: MonotonicTime) {
  essential = bundles.filter(bundle => bundle.essential)
  for bundle in essential {
    for version in Version.all { storage.list_sources(bundle.edition(version)) }
  }

  // A file that hangs mustn't cost the provisional note. The rest get their turn after that.
  patience = (deadline - Clock.monotonic()) / 6
  stat_sources_for(edit storage, essential, patience)
  optional = bundles.filter(bundle => not bundle.essential)
  stat_sources_for(edit storage, optional, min(time_for_optional_files, patience))
}

fn stat_sources_for(edit storage: any Storage, bundles: [Bundle], time: Duration) {
  end = Clock.monotonic() + time
  for bundle in bundles {
    for version in Version.all {
      time_left = end - Clock.monotonic()
      if time_left <= 0s { return }
      tasks.limit_waits(time_left, () => storage.stat_sources(bundle.edition(version))) catch _ {}
    }
  }
}

// What an earlier run left may hold the room for the notes.
fn start(
  edit storage: any Storage,
  edit inventory: Inventory,
  bundles: [Bundle],
  deadline: MonotonicTime,
) -> Courier {
  loop {
    return try_to_start(edit storage, edit inventory, bundles, deadline) catch trouble {
      if trouble.is_full()
          and (make_room(edit storage, edit inventory, deadline) catch _ { false }) {
        continue
      }

      fail trouble
    }
  }
}

// Returns whether there was anything to remove.
fn make_room(
  edit storage: any Storage,
  edit inventory: Inventory,
  deadline: MonotonicTime,
) -> Bool {
  if storage.has_leftovers() {
    storage.clear_leftovers()
    return true
  }

  found = storage.list()
  inventory.update(storage, found)
  while inventory.remove_next(edit storage) is none {
    awaited = inventory.awaited_reading() else return false
    time_left = max(deadline - Clock.monotonic(), 0s)
    _ = inventory.read(edit storage, awaited, Allowance { time_left, patience: time_left / 6 })
  }

  true
}

fn try_to_start(
  edit storage: any Storage,
  edit inventory: Inventory,
  bundles: [Bundle],
  deadline: MonotonicTime,
) -> Courier {
  storage.open()
  storage.keep_room(note.max_size(bundles))

  started = Clock.monotonic()
  text = note.provisional(Clock.now(), bundles)
  var reserve = Reserve.new(deadline, deadline - started, text.size)
  save_note(edit storage, edit reserve, text)
  meter = Meter.new(Clock.monotonic() - started)

  // Only a second listing can tell a stall from a folder that's always slow to list.
  var found = list(edit storage, edit reserve)
  if reserve.is_listing_slow() { found = list(edit storage, edit reserve) }
  var courier = Courier.new(edit storage, edit inventory, bundles, found, reserve, meter)

  // The final note may also have to name the folders that earlier runs left.
  extra = note.extra_size(courier.jobs, courier.inventory)
  courier.reserve.allow_for_longer_note(extra)
  if extra > 0 { storage.keep_room(note.max_size(bundles) + extra) }
  courier
}

fn list(edit storage: any Storage, edit reserve: Reserve) -> List<Edition> {
  started = Clock.monotonic()
  found = storage.list()
  reserve.record_listing(Clock.monotonic() - started)
  found
}

fn save_note(edit storage: any Storage, edit reserve: Reserve, text: Str) {
  started = Clock.monotonic()
  storage.save_note(text)
  reserve.record_note(text.size, Clock.monotonic() - started)
}

// The note goes by a fresh listing, since a move that was cut off may have gone through.
fn leave_note(edit storage: any Storage, edit courier: Courier, reason: Reason) -> Text {
  found = list(edit storage, edit courier.reserve)
  courier.inventory.update(storage, found)
  courier.take_stock()
  text = note.final(Clock.now(), courier.jobs, courier.inventory, reason)
  storage.keep_room(0)
  save_note(edit storage, edit courier.reserve, text)
  text
}

// Outdated forecasts are still there if the copying took all its time, or if a removal failed.
fn tidy(edit storage: any Storage, edit courier: Courier, deadline: MonotonicTime) {
  tasks.uncanceled(
    forever,
    () => until(deadline, Trouble.is_glitch, () => clear_outdated(edit storage, edit courier)),
  )

  // Leftovers could take all the time that there is, so a signal stops this as it does the copying.
  until(courier.reserve.cutoff(), Trouble.is_glitch, () => {
    while storage.has_leftovers() { storage.clear_leftovers() }
  }) catch _ {
    say("some unfinished copies are left for the next run to clear")
  }

  tasks.uncanceled(forever, () => until(deadline, Trouble.is_glitch, () => storage.close()))
}

fn clear_outdated(edit storage: any Storage, edit courier: Courier) {
  found = storage.list()
  courier.inventory.update(storage, found)
  var last_removal = 0s
  while courier.reserve.can_remove_by_deadline(Clock.monotonic(), last_removal) {
    last_removal = courier.inventory.remove_next(edit storage) else return
  }
}
