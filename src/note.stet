// The note for the climbers.
import zone
import ./facts { Facts }
import ./forecast { Version }
import ./inventory { Inventory }
import ./job { Job, Reason }
import ./manifest { Bundle }

// This is saved before any copying, and is true however the run ends.
pub fn provisional(now: Moment, bundles: [Bundle]) -> Text {
  var note = heading(now)
  note += "Copying did not finish. Any of these that has no folder here was omitted:\n"
  for bundle in bundles {
    note += "- {title(bundle)}, issued {minute_of(bundle.issued)}\n"
  }

  note
}

// Returns a size that the final note won't exceed, apart from `extra_size`. A bundle has either
// one line that says it was omitted, or up to two that are about its other folders.
pub fn max_size(bundles: [Bundle]) -> Size {
  200 + bundles.sum(bundle => 2 * title(bundle).size + 150)
}

// Returns the size of the lines for the folders that are already to be ignored, and for those that
// are still to be read. Each of those may be called damaged, or leave its bundle not checked.
pub fn extra_size(jobs: [Job], inventory: Inventory) -> Size {
  ignored(jobs, inventory).sum(line => "- {line}\n".size) + jobs.sum(
    job => job.unchecked().map(edition => "- {edition.folder_name()}: damaged.\n".size) else 0
  )
}

// `cut_off` is the reason to give for versions that were still possible when the copying ended, and
// for folders that hadn't been read.
pub fn final(now: Moment, jobs: [Job], inventory: Inventory, cut_off: Reason) -> Text {
  missing = omitted(jobs)
  reduced = jobs.filter(job => job.is_there() and job.needs(:full))
  unchecked = jobs.filter(job => job.unchecked() is not none)
  var note = heading(now)
  note += "Bundles here: {jobs.size - missing.size} of {jobs.size}."
  note += if missing.is_empty() { " Nothing was omitted.\n" } else { "\n" }
  note += section("OMITTED", missing.map(job => omission(job, cut_off)))
  note += section(
    "REDUCED VERSION ONLY",
    reduced.map(job => "{title(job.bundle)}: {reason_for(job, :full, cut_off).words}."),
  )
  note += section("NOT CHECKED", unchecked.map(job => "{title(job.bundle)}: {cut_off.words}."))
  note += section("IGNORE THESE FOLDERS IF THEY ARE HERE", ignored(jobs, inventory).sorted())
  note
}

fn ignored(jobs: [Job], inventory: Inventory) -> List<Text> {
  jobs.flat_map(job => {
    subject = job.bundle.subject()
    outdated = forecast.outdated(inventory.whole_folders(subject))
    inventory.in_view(subject).filter_map(edition => {
      word = try word_against(inventory.facts_of(edition), outdated.has(edition))
      "{edition.folder_name()}: {word}."
    })
  })
}

fn word_against(facts: Facts, is_outdated: Bool) -> Text? {
  // Every folder that doesn't count as a bundle is named.
  claim (result is none) == (facts.is_whole() and not is_outdated)

  if not facts.has_its_files() { return "incomplete" }
  if facts.is_damaged() { return "damaged" }
  if is_outdated { "outdated" } else { none }
}

fn omitted(jobs: [Job]) -> List<Job> {
  claim every job in jobs { result.has(job) == not job.is_there() }

  jobs.filter(job => not job.is_there())
}

fn omission(job: Job, cut_off: Reason) -> Text {
  full = reason_for(job, :full, cut_off)
  reduced = if job.bundle.reduced is none { full } else { reason_for(job, :reduced, cut_off) }
  var line = "{title(job.bundle)}: "
  line += if full == reduced { "{full.words}." } else { "{full.words} (reduced: {reduced.words})." }

  // A stale forecast is more dangerous than none if it's taken for today's.
  if job.best is some(older) {
    line += " The one here is OLDER, issued {minute_of(older.issued)}."
  }

  line
}

// Says why a version that isn't in the folder isn't there.
fn reason_for(job: Job, version: Version, cut_off: Reason) -> Reason {
  match job.attempt(version) {
    :open(draft) => if draft.is_failing() { :storage_failed } else { cut_off }
    :out_of_room(_, _) => :no_room
    :ruled_out(reason) => reason
    :absent => if job.preparation is :done { :removed } else { cut_off }
  }
}

fn heading(now: Moment) -> Text { "FORECASTS as of {minute_of(now)}\n" }

fn section(name: Str, lines: [Text]) -> Text {
  if lines.is_empty() { "" } else { "\n{name}\n{lines.map(line => "- {line}\n").join("")}" }
}

fn title(bundle: Bundle) -> Text {
  if bundle.essential { "ESSENTIAL {bundle.subject()}" } else { "{bundle.subject()}" }
}

fn minute_of(time: Moment) -> Text { zone.format("%Y-%m-%d %H:%M UTC", time) }
