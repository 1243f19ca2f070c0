// copy-before SOURCE OUTGOING (--within DURATION | --until TIME)
// copy-before --check FOLDER
import cli
import cores
import io
import sockets
import tasks
import time
import unix
import ./check { check_all }
import ./courier { Courier }
import ./folders { Folders }
import ./folders/drafts { Drafts }
import ./folders/leftovers
import ./forecast { Edition, is_better }
import ./inventory { Inventory }
import ./job { shows }
import ./manifest { Catalog }
import ./note
import ./progress { Audience, StandardOutput, close_standard_error, complain }
import ./session

// A folder is only ever removed once a better one has just been found to be whole. The exception is
// a folder that has itself just been found incomplete, or has been found damaged and not merely
// unreadable, beside a whole one as new. If the one that's kept has checksums, this run has written
// it or found it right.
claim before Folders.retire(_, edition) inside Inventory.remove_next {
  any Folders.look(_, kept) returned look {
    look is not :incomplete | :uncompared
      and (look is not :with_checksums or is_found_right(kept))
      and (is_better(kept, edition)
        or (kept.subject == edition.subject
          and kept.issued >= edition.issued
          and (Folders.look(edition: edition) returned :incomplete or is_found_damaged(edition))))
  }
}

spec fn is_found_right(edition: Edition) -> Bool {
  any Inventory.facts_of(inventory, _) returned _ {
    inventory.facts.get(edition)?.finding == :right
  }
}

spec fn is_found_damaged(edition: Edition) -> Bool {
  any Inventory.facts_of(inventory, _) returned _ {
    inventory.facts.get(edition)?.finding is some(:damaged(_))
  }
}

// The storage is only told that a folder is damaged if the run has found it so.
claim before Folders.publish(_, draft, _, is_damaged) inside Courier.publish {
  not is_damaged
    or any Inventory.facts_of(inventory, _) returned _ {
      inventory.facts.get(draft)?.finding is some(finding) and finding is not :right
    }
}

// A draft only comes into view by the move that's checked first. A plain rename only hides things.
claim never uses io.Folder.rename_new except [Drafts.move_into_view]
claim never uses io.Folder.swap except [Drafts.move_into_view]

claim never uses io.Folder.rename except [
  Drafts.move_into_view,
  Folders.retire,
  leftovers.take_over,
]

// No piece of a bundle is over 1 MiB, and `write_piece` syncs each one.
claim before drafts.write_piece(_, _, _, piece) { piece.size <= 1 << 20 }

// The final note counts a bundle as there just when the listing that was made for it shows a whole
// folder of that forecast, or of a newer one.
claim before note.final(_, jobs, inventory, _) inside session.leave_note {
  last Folders.list(_) returned found
    and (every edition: Edition { inventory.has_in_view(edition) == found.has(edition) })
    and every job in jobs { job.is_there() == shows(inventory, job.bundle) }
}

const time_to_stop = 30s  // After a signal, this is how long the note may take.

// Copies the most useful complete bundles that SOURCE/bundles.json lists to OUTGOING, in time.
data Options {
  source: cli.File?,
  outgoing: cli.File?,
  within: Duration?,       // how long there is, such as 90s or 4m
  until: time.Timestamp?,  // when to be done, such as 2027-05-13T09:05:00+05:45
  check: cli.File?,        // only compare the bundles in FOLDER with their checksums
}
  where check is none or (source is none and within is none and until is none),
    "--check takes one folder and nothing else",
    check is not none or outgoing is not none, "too few arguments for SOURCE OUTGOING: expected 2",
    check is not none or (within is none) != (until is none), "give either --within or --until"

Options is cli.Cli {
  source as "SOURCE"
  outgoing as "OUTGOING"
  within as "--within DURATION"
  until as "--until TIME"
  check as "--check FOLDER"
}

fn Options.window(self, now: Moment) -> Duration {
  // The deadline is the one that was asked for.
  claim if @within is some(within) { result == within }
  claim if @until is some(until) { now + result == until.moment() }

  @within else @until.map(until => until.moment() - now) else panic("one of them is required")
}

fn read_listing(source: Path, time_limit: Duration) -> List<u8> {
  path: Path = "{source}/bundles.json"
  tasks.limit_waits(
    time_limit,
    () => cores.without_blocking(() => io.read(path)),
  ) catch cores.Interrupted(_) {
    fail io.error(path, :busy)
  }
}

fn report(exit_code: u8, message: Str) -> u8 {
  complain("copy-before: {message}")
  exit_code
}

fn main() -> u8 {
  options = cli.read<Options>("copy-before") catch e { return cli.report(e) }
  if options.check is some(folder) {
    is_ok = check_all(io.Folder.open_to_read(folder.path())) catch e { return report(2, "{e}") }
    return if is_ok { 0 } else { 1 }
  }

  (some(source), some(outgoing)) = (options.source, options.outgoing) else panic("a run has both")
  window = options.window(Clock.now())
  if window <= 0s { return report(2, "the deadline has already passed") }

  // From here on only the steady clock counts, so setting the date can't move the deadline.
  deadline = Clock.monotonic() + window
  listing = read_listing(source.path(), window) catch e { return report(2, "{e}") }
  catalog = manifest.parse(listing) catch e { return report(2, "bundles.json: {e}") }

  (exit_code, received) = sockets.until_signal(
    [:int, :term, :hup],
    time_to_stop,
    () => deliver(source, outgoing, catalog, deadline),
  )
  close_standard_error()
  if received is some(signal) { Signals.exit_with_signal(signal) }
  exit_code
}

fn deliver(source: cli.File, outgoing: cli.File, catalog: Catalog, deadline: MonotonicTime) -> u8 {
  var folders = Folders.new(source.path(), outgoing.path(), catalog.files)
  outcome = with Audience = StandardOutput.new(Terminal.is_terminal(:output)) {
    session.run(edit folders, catalog.to_send, deadline)
  }

  match outcome {
    :essentials_delivered => 0
    :essentials_omitted => report(1, "an essential bundle was omitted")
    :not_started(:destination(e)) if e.reason is :busy =>
      report(2, "another run is using {outgoing}")
    :not_started(trouble) => report(2, "nothing was copied: {trouble}")
    :no_final_note(trouble) => report(3, "the final note couldn't be saved: {trouble}")
  }
}
