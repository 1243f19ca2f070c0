// What a forecast is about, which of two is better, and what its folder is called.
import time

// Names are lower case so that they stay distinct on storage that ignores case, and have no
// underscore because that separates the parts of a folder's name.
pub type Name = Text where is_name(it), "must be lower-case letters, digits and hyphens"

fn is_name(text: Str) -> Bool {
  not text.is_empty() and text.bytes.all(byte => byte is 'a'..='z' | '0'..='9' | '-')
}

// The outgoing folder keeps one forecast for each subject.
pub data Subject { place: Name, day: time.Date, topic: Name }

Subject is Shown {
  fn text(self) -> Text { "{@place} {@topic} for {@day}" }
}

pub type Version = reduced | full

// One version of one forecast, which is what a folder in the outgoing folder holds.
pub data Edition { subject: Subject, issued: Moment, version: Version }

Edition is Shown {
  fn text(self) -> Text { "{@subject} ({@version.name})" }
}

pub fn Edition.supersedes(self, other: Edition) -> Bool {
  // An older forecast never replaces a newer one, and nothing replaces another subject's.
  claim if result { @issued >= other.issued and @subject == other.subject }

  // A newer forecast always replaces an older one, even if only the older one is in full.
  claim if @subject == other.subject and @issued > other.issued { result }

  // Two folders can't each be removed in favor of the other.
  claim if @issued == other.issued {
    result == (@subject == other.subject and @version is :full and other.version is :reduced)
  }

  @subject == other.subject and @rank() > other.rank()
}

fn Edition.rank(self) -> (Moment, Bool) { (@issued, @version is :full) }

// Returns the one that supersedes the others, if they're all of one subject.
pub fn best_of(editions: [Edition]) -> Edition? { editions.max_by(edition => edition.rank()) }

// Returns the editions that the climbers have no use for, if these are all whole.
pub fn outdated(editions: [Edition]) -> List<Edition> {
  // For every forecast in the folder, one of the same subject that's at least as new stays.
  claim every edition in editions {
    any kept in editions {
      not result.has(kept) and kept.subject == edition.subject and kept.issued >= edition.issued
    }
  }

  // Nor does a full version give way to a reduced one of the same forecast.
  claim every edition in result {
    any kept in editions { not result.has(kept) and is_better(kept, edition) }
  }

  // No older forecast stays beside a newer one, nor a reduced version beside its full one.
  claim every worse in editions {
    every better in editions {
      if is_better(better, worse) { result.has(worse) }
    }
  }

  prove every edition in editions {
    any kept in editions { is_best_for(edition, kept, editions) }
  } by {
    prove is_best_for(edition, best_for(edition, editions), editions)
  }

  editions.filter(edition => editions.any(other => other.supersedes(edition)))
}

pub spec fn is_better(a: Edition, b: Edition) -> Bool {
  a.subject == b.subject
    and (a.issued > b.issued
      or (a.issued == b.issued and a.version is :full and b.version is :reduced))
}

spec fn is_best_for(edition: Edition, best: Edition, editions: [Edition]) -> Bool {
  (best == edition or is_better(best, edition))
    and every other in editions { not other.supersedes(best) }
}

spec fn best_for(edition: Edition, editions: [Edition]) -> Edition {
  claim result == edition or editions.has(result)
  claim is_best_for(edition, result, editions)

  last = editions.last() else return edition
  best = best_for(edition, editions[..editions.size - 1])
  if last.supersedes(best) { last } else { best }
}

// The name says all that's known about a folder, so there's no index that a crash could leave out
// of step with the folders, and two editions never compete for one name.
pub fn Edition.folder_name(self) -> Text {
  // FAT doesn't allow colons.
  issued = time.format(@issued).replace(":", "").replace(".000Z", "Z")
  "{@subject.day}_{@subject.place}_{@subject.topic}_issued-{issued}_{@version.name}"
}

// Returns none for any name that this program wouldn't have written.
pub fn Edition.from_folder_name(name: Str) -> Edition? {
  [day, place, topic, issued, version] = name.split('_').list() else return none
  edition = Edition {
    subject: Subject {
      place: try Name.of(place),
      day: try time.Date.parse(day),
      topic: try Name.of(topic),
    },
    issued: try parse_without_colons(try issued.strip_prefix("issued-")),
    version: try Version.from_name(version),
  }

  if edition.folder_name() == name { edition } else { none }
}

fn parse_without_colons(text: [u8]) -> Moment? {
  if text.size < 15 { return none }
  time.parse(concat([text[..13], ":", text[13..15], ":", text[15..]]))
}
