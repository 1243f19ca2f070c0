// The adviser's list of bundles.
import json { Json }
import time
import unicode
import ./forecast { Edition, Name, Subject, Version }

pub const checksums_name = "SHA256SUMS.txt"

// A file's path below the source folder, which is also its path in the bundle's folder.
pub type FileName = Text where is_file_name(it), "must be a relative path such as wind/500.grib"

fn is_file_name(text: Str) -> Bool {
  not text.has(0) and text.split('/').all(part => part is not "" | "." | "..")
}

// An entry in the list: a file's name, or a folder's and a slash, which stands for its files.
pub type SourceName = Text
  where is_file_name(it.trim_suffix("/")), "must be a relative path such as wind/500.grib"

pub fn is_folder(entry: SourceName) -> Bool { entry.ends_with("/") }

pub type Files = List<SourceName>
  where is_file_list(it), "must list at least one file, and none twice",
    not it.any(name => takes_checksums_name(name)),
    "can't have SHA256SUMS.txt at its top, which is kept for the checksums"

// Names that differ only in case would be one file on a FAT disk.
fn is_file_list(names: [SourceName]) -> Bool {
  not names.is_empty() and Set.of(names.map(name => unicode.lower(name))).size == names.size
}

fn takes_checksums_name(name: SourceName) -> Bool {
  unicode.lower(name.cut('/').0) == unicode.lower(checksums_name)
}

// With an offset, a time can be written that lies outside the years that a folder's name can hold.
type IssueTime = Moment
  where time.parse(time.format(it)) == it, "must be in the years 0 to 9999 UTC"

pub data Bundle is Json {
  place: Name,
  day: time.Date,
  topic: Name = "forecast",
  issued: IssueTime,
  essential: Bool = false,
  priority: Int = 0,
  full: Files,
  reduced: Files? = none,
}

pub fn Bundle.subject(self) -> Subject { Subject { place: @place, day: @day, topic: @topic } }

pub fn Bundle.edition(self, version: Version) -> Edition {
  Edition { subject: @subject(), issued: @issued, version }
}

pub fn Bundle.files(self, version: Version) -> Files? {
  if version is :full { @full } else { @reduced }
}

data Manifest is Json { bundles: List<Bundle> }

pub data ListedTwice { subject: Subject }

ListedTwice is Shown {
  fn text(self) -> Text { "{@subject} is listed twice with the same issue time" }
}

pub data Catalog {
  to_send: List<Bundle>,       // the newest bundle of each subject, with the most important first
  files: Map<Edition, Files>,  // of every version that's listed, even one that isn't sent
}

pub fn parse(text: [u8]) -> Catalog {
  // Strict, because a misspelled "essential" would otherwise make a bundle optional.
  listed = json.decode_strict<Manifest>(text).bundles
  var files = Map<Edition, Files>()
  for bundle in listed {
    for version in Version.all {
      if bundle.files(version) is some(names) { files[bundle.edition(version)] = names }
    }
  }

  Catalog { to_send: to_send(listed), files }
}

fn to_send(listed: [Bundle]) -> List<Bundle> {
  // No files go out under another forecast's place, day, topic or issue time.
  claim if succeeds {
    every sent in result {
      any bundle in listed { is_same_forecast(sent, bundle) }
    }
  }

  // No forecast is dropped, unless it's for one that's newer and at least as important.
  claim if succeeds {
    every bundle in listed {
      any sent in result { stands_in_for(sent, bundle) }
    }
  }

  claim if succeeds { has_one_of_each(result) }

  // Essential bundles come first, and then higher priorities.
  claim if succeeds {
    every later in 0..result.size {
      every earlier in 0..later { not outranks(result[later], result[earlier]) }
    }
  }

  var seen = Set<(Subject, Moment)>(), newest = Map<Subject, Bundle>()
  for at, bundle in listed {
    invariant every key, sent in newest {
      key == sent.subject() and any source in listed { is_same_forecast(sent, source) }
    }

    invariant every done in listed[..at] {
      newest.get(done.subject()) is some(sent) and stands_in_for(sent, done)
    }

    subject = bundle.subject()
    if seen.has((subject, bundle.issued)) { fail ListedTwice { subject } }
    seen.add((subject, bundle.issued))
    newest[subject] = if newest.get(subject) is some(other) { merge(other, bundle) } else { bundle }
  }

  var bundles = newest.values()
  prove every i, bundle in bundles { bundle.subject() == newest.keys()[i] }
  prove has_one_of_each(bundles)
  bundles.sort_with((a, b) => (a.essential, a.priority) > (b.essential, b.priority))
  prove has_one_of_each(bundles)
  bundles
}

// Only the newer of two forecasts is sent, so it has to stand in for the older one's importance.
fn merge(a: Bundle, b: Bundle) -> Bundle {
  claim result.issued >= a.issued and result.issued >= b.issued
  claim is_same_forecast(result, a) or is_same_forecast(result, b)
  claim result.essential == (a.essential or b.essential)
  claim result.priority == max(a.priority, b.priority)

  newer = if a.issued > b.issued { a } else { b }
  Bundle { ..newer, essential: a.essential or b.essential, priority: max(a.priority, b.priority) }
}

spec fn is_same_subject(a: Bundle, b: Bundle) -> Bool {
  a.place == b.place and a.day == b.day and a.topic == b.topic
}

spec fn is_same_forecast(a: Bundle, b: Bundle) -> Bool {
  is_same_subject(a, b) and a.issued == b.issued and a.full == b.full and a.reduced == b.reduced
}

spec fn stands_in_for(sent: Bundle, listed: Bundle) -> Bool {
  is_same_subject(sent, listed)
    and sent.issued >= listed.issued
    and sent.priority >= listed.priority
    and (sent.essential or not listed.essential)
}

spec fn has_one_of_each(bundles: [Bundle]) -> Bool {
  every later in 0..bundles.size {
    every earlier in 0..later { not is_same_subject(bundles[earlier], bundles[later]) }
  }
}

spec fn outranks(a: Bundle, b: Bundle) -> Bool {
  if a.essential == b.essential { a.priority > b.priority } else { a.essential }
}
