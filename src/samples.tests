// Values that several modules' tests share.
import io
import system
import time
import ./forecast { Edition, Subject, Version }
import ./storage { SourceFile }

pub fn subject(place: Str) -> Subject {
  Subject { place, day: time.Date.of(2027, 3, 2) else panic("that's a date"), topic: "forecast" }
}

// Returns that hour of the day on which simulated time starts.
pub fn at_hour(hour: Int) -> Moment {
  (time.parse("2027-03-01T00:00:00Z") else panic("that's a time")) + 1h * hour
}

pub fn edition(place: Str, hour: Int, version: Version) -> Edition {
  Edition { subject: subject(place), issued: at_hour(hour), version }
}

pub fn source_file(name: Str, size: Int) -> SourceFile {
  modified = system.FileTime.of(at_hour(0))
  SourceFile { name, stat: io.Stat { kind: :file, size, modified, device: 1, inode: 1 } }
}
