// What a forecast is about, which of two is better, and what its folder is called.
import time

// Names are lower case so that they stay distinct on storage that ignores case, and have no
// underscore because that separates the parts of a folder's name.
pub type Name = Text where is_name(it), "must be lower-case letters, digits and hyphens"

fn is_name(text: Str) -> Bool {
  not text.is_empty() and text.bytes.all(byte => byte is 'a'..='z' | '0'..='9' | '-')
}

// The outgoing folder keeps one forecast for each subject.
pub data Subject { place: Name, day: time.Date, topic: Name }

Subject is Shown {
  fn text(self) -> Text { "{@place} {@topic} for {@day}" }
}

pub type Version = reduced | full

// One version of one forecast, which is what a folder in the outgoing folder holds.
pub data Edition { subject: Subject, issued: Moment, version: Version }

Edition is Shown {
  fn text(self) -> Text { "{@subject} ({@version.name})" }
}

pub fn Edition.supersedes(self, other: Edition) -> Bool {
  // An older forecast never replaces a newer one, and nothing replaces another subject's.
  claim if result { @issued >= other.issued and @subject == other.subject }

  // A newer forecast always replaces an older one, even if only the older one is in full.
  claim if @subject == other.subject and @issued > other.issued { result }

  // Two folders can't each be removed in favor of the other.
  claim if @issued == other.issued {
    result == (@subject == other.subject and @version is :full and other.version is :reduced)
  }

  if @subject != other.subject { return false }
  if @issued != other.issued { return @issued > other.issued }
  @version is :full and other.version is :reduced
}

// Returns the editions that can be removed.
pub fn outdated(editions: [Edition]) -> List<Edition> {
  editions.filter(edition => editions.any(other => other.supersedes(edition)))
}

// The name says all that's known about a folder, so there's no index that a crash could leave out
// of step with the folders, and two editions never compete for one name.
pub fn Edition.folder_name(self) -> Text {
  // FAT doesn't allow colons.
  issued = time.format(@issued).replace(":", "").replace(".000Z", "Z")
  "{@subject.day}_{@subject.place}_{@subject.topic}_issued-{issued}_{@version.name}"
}

// Returns none for any name that this program wouldn't have written.
pub fn Edition.from_folder_name(name: Str) -> Edition? {
  [day, place, topic, issued, version] = name.split('_').list() else return none
  edition = Edition {
    subject: Subject {
      place: try Name.of(place),
      day: try time.Date.parse(day),
      topic: try Name.of(topic),
    },
    issued: try parse_without_colons(try issued.strip_prefix("issued-")),
    version: try Version.from_name(version),
  }

  if edition.folder_name() == name { edition } else { none }
}

fn parse_without_colons(text: [u8]) -> Moment? {
  if text.size < 15 { return none }
  time.parse(concat([text[..13], ":", text[13..15], ":", text[15..]]))
}
