// One run from start to finish: the provisional note, the copying, the final note and tidying up.
import tasks
import ./courier { Courier, retire_outdated }
import ./job { Reason }
import ./manifest { Bundle }
import ./note
import ./progress { say }
import ./storage { Storage, Trouble, pause }

pub type Outcome =
  | essentials_delivered
  | essentials_omitted
  | not_started(Trouble)
  | no_final_note(Trouble)

pub fn run(edit storage: any Storage, bundles: [Bundle], deadline: MonotonicTime) -> Outcome {
  var (courier, cutoff) = until(
    deadline,
    is_glitch,
    () => begin(edit storage, bundles, deadline),
  ) catch trouble {
    until(deadline, _ => false, () => storage.close()) catch _ {}  // `trouble` is what matters.
    return :not_started(trouble)
  }

  until(cutoff, _ => false, () => courier.copy_until(edit storage, cutoff)) catch _ {
    say("no more time for copying")  // The courier deals with all other trouble itself.
  }

  // A signal only ends the copying. The climbers still get their note.
  cut_off: Reason = if tasks.is_canceled() { :stopped } else { :no_time }
  tasks.uncanceled(forever, () => finish(edit storage, edit courier, cut_off, deadline))
}

fn finish(
  edit storage: any Storage,
  edit courier: Courier,
  cut_off: Reason,
  deadline: MonotonicTime,
) -> Outcome {
  until(deadline, _ => true, () => leave_note(edit storage, edit courier, cut_off)) catch trouble {
    return :no_final_note(trouble)
  }

  tidy(edit storage, deadline) catch trouble { say("the next run will have to tidy up: {trouble}") }

  is_short = courier.jobs.any(job => job.bundle.essential and not job.is_there())
  if is_short { :essentials_omitted } else { :essentials_delivered }
}

// Does the work, and tries again after any trouble that's worth it, but gives up at `end`.
fn until<R>(
  end: MonotonicTime,
  is_worth_retrying: fn(Trouble) -> Bool,
  work: fn() -> R fails Trouble,
) -> R fails Trouble {
  tasks.limit_waits(
    max(end - Clock.monotonic(), 0s),
    () => loop {
      return work() catch trouble {
        if not is_worth_retrying(trouble) { fail trouble }
        pause() catch _ { fail trouble }
        continue
      }
    },
  )
}

// A folder that's missing, locked or read-only is something for the adviser to hear of at once.
fn is_glitch(trouble: Trouble) -> Bool { trouble is :destination(e) and e.reason is :other }

// Also returns when the copying has to stop.
fn begin(
  edit storage: any Storage,
  bundles: [Bundle],
  deadline: MonotonicTime,
) -> (Courier, MonotonicTime) {
  storage.open()
  storage.keep_room(note.max_size(bundles))

  started = Clock.monotonic()
  storage.save_note(note.provisional(Clock.now(), bundles))
  cutoff = deadline - closing_time(deadline - started, Clock.monotonic() - started)

  present = storage.list()
  (Courier.survey(storage, bundles, present), cutoff)
}

// Closing has to wait for the last piece to drain, and then takes as many syncs as four notes.
fn closing_time(window: Duration, note_time: Duration) -> Duration {
  min(max(window / 30, 1s) + note_time * 4, window / 2)
}

// The note goes by a fresh listing, since a move that was cut off may have gone through.
fn leave_note(edit storage: any Storage, edit courier: Courier, cut_off: Reason) {
  courier.look_at(storage.list())
  text = note.final(Clock.now(), courier.jobs, cut_off)
  storage.keep_room(0)
  storage.save_note(text)
  for line in "\n{text}".lines() { say(line) }
}

// Outdated forecasts are still there if a removal failed, or if an earlier run was killed.
fn tidy(edit storage: any Storage, deadline: MonotonicTime) {
  until(deadline, is_glitch, () => {
    var present = storage.list()
    retire_outdated(edit storage, edit present)
  })

  until(deadline, is_glitch, () => storage.close())
}
