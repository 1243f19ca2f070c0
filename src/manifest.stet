// The adviser's list of bundles.
import json { Json }
import time
import unicode
import ./forecast { Edition, Name, Subject, Version }

// A file's path below the source folder, which is also its path in the bundle's folder.
pub type FileName = Text where is_file_name(it), "must be a relative path such as wind/500.grib"

fn is_file_name(text: Str) -> Bool {
  not text.has(0) and text.split('/').all(part => part is not "" | "." | "..")
}

pub type Files = List<FileName>
  where is_file_list(it), "must list at least one file, and none twice"

// Names that differ only in case would be one file on a FAT disk.
fn is_file_list(names: [FileName]) -> Bool {
  not names.is_empty() and Set.of(names.map(name => unicode.lower(name))).size == names.size
}

pub data Bundle is Json {
  place: Name,
  day: time.Date,
  topic: Name = "forecast",
  issued: Moment,
  essential: Bool = false,
  priority: Int = 0,
  full: Files,
  reduced: Files? = none,
}

pub fn Bundle.subject(self) -> Subject { Subject { place: @place, day: @day, topic: @topic } }

pub fn Bundle.edition(self, version: Version) -> Edition {
  Edition { subject: @subject(), issued: @issued, version }
}

pub fn Bundle.files(self, version: Version) -> Files? {
  if version is :full { @full } else { @reduced }
}

data Manifest is Json { bundles: List<Bundle> }

pub data ListedTwice { subject: Subject }

ListedTwice is Shown {
  fn text(self) -> Text { "{@subject} is listed twice with the same issue time" }
}

// Returns the newest bundle of each subject, with the most important first.
pub fn parse(text: [u8]) -> List<Bundle> {
  // Strict, because a misspelled "essential" would otherwise make a bundle optional.
  listed = json.decode_strict<Manifest>(text).bundles

  var seen = Set<(Subject, Moment)>(), newest = Map<Subject, Bundle>()
  for bundle in listed {
    subject = bundle.subject()
    if seen.has((subject, bundle.issued)) { fail ListedTwice { subject } }
    seen.add((subject, bundle.issued))
    newest[subject] = if newest.get(subject) is some(other) { merge(other, bundle) } else { bundle }
  }

  var bundles = newest.values()
  bundles.sort_with((a, b) => (a.essential, a.priority) > (b.essential, b.priority))
  bundles
}

// Only the newer of two forecasts is sent, so it has to stand in for the older one's importance.
fn merge(a: Bundle, b: Bundle) -> Bundle {
  claim result.issued >= a.issued and result.issued >= b.issued
  claim result.essential == (a.essential or b.essential)

  newer = if a.issued > b.issued { a } else { b }
  Bundle { ..newer, essential: a.essential or b.essential, priority: max(a.priority, b.priority) }
}
