// What a run knows of one folder in the outgoing one.
import ./reading { Finding }
import ./storage { Look }

// `look` is the latest into its names, and `finding` is what its bytes have shown. What this run
// has written is taken to be right.
pub data Facts { look: Look? = none, finding: Finding? = none }

// Whether it counts as a bundle.
pub fn Facts.is_whole(self) -> Bool { @has_its_files() and not @is_damaged() }

// One that hasn't been looked into may be.
pub fn Facts.may_be_whole(self) -> Bool {
  (@look is none or @has_its_files()) and not @is_damaged()
}

pub fn Facts.has_its_files(self) -> Bool { @look is some(look) and look.is_whole() }

pub fn Facts.is_damaged(self) -> Bool { @finding is some(finding) and finding is not :right }

// One that was only unreadable may be sound.
pub fn Facts.is_surely_damaged(self) -> Bool { @finding is some(:damaged(_)) }

// Whether it has checksums that are still to be compared.
pub fn Facts.is_unread(self) -> Bool { @look == :with_checksums and @finding is none }

// Whether another folder may be removed for its sake.
pub fn Facts.is_trusted(self) -> Bool { @finding == :right or @look == :without_checksums }
