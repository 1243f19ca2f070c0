// Which trouble costs a version, and that it costs no other.
import io
import system { FakeStdout, FsError }
import ../link { Link, essential, optional, summary }
import ../manifest { Bundle }
import ../progress { Audience, StandardOutput }
import ../samples { edition }
import ../session { healthy, run_minute }
import ../storage { Trouble }

with Stdout = FakeStdout.new(), Audience = StandardOutput.new(is_terminal: false)

type Offset = Int where 0 <= it < 1_000_000

// The trouble comes halfway through a's full version.
fn with_mishap(trouble: Trouble) -> Link {
  Link { ..healthy(), mishaps: Map.of_pairs([((edition("a", 6, :full), 500_000), trouble)]) }
}

fn in_source(reason: FsError) -> Trouble { :source(io.error("in", reason)) }

fn in_destination(reason: FsError) -> Trouble { :destination(io.error("out", reason)) }

test "a version that can't be copied is abandoned, and the note says why" {
  (trouble, words) = each(
    (in_source(:changed), "its files changed during the copy"),
    (in_source(:missing), "its files couldn't be read"),
    (in_destination(:full), "not enough room"),
    (in_destination(:too_large), "too large for the storage"),
    (in_destination(:invalid), "the storage refused a name"),
    (in_destination(:exists), "the storage refused a name"),
  )
  (outcome, after) = run_minute([essential("a", 1000), optional("b", 100)], with_mishap(trouble))
  expect outcome is :essentials_omitted and summary(after.present) == "b full"
  expect after.note.contains("- ESSENTIAL a forecast for 2027-03-02: {words}.\n")
}

test "other trouble costs a version only what was lost" {
  trouble = each(Trouble.draft_lost, in_destination(each(:other, :missing, :denied, :read_only)))
  (_, after) = run_minute([essential("a", 1000), optional("b", 100)], with_mishap(trouble))
  expect summary(after.worked_on) == "a full, b full" and summary(after.present) == "a full, b full"
  expect (after.copied_until < 14s) == (trouble is not :draft_lost)
}

test "a copy that keeps disappearing doesn't hold up the next essential bundle" {
  storage = Link { ..with_mishap(:draft_lost), mishaps_recur: true }
  (_, after) = run_minute([essential("a", 1000), essential("b", 1000)], storage)
  expect summary(after.present) == "b full"
  expect after.note.contains("- ESSENTIAL a forecast for 2027-03-02: the storage kept failing.")
}

// The first bundle would take about 11 s, and the others need half of the minute between them.
test "whatever keeps going wrong with one essential bundle, and wherever, the others arrive" (
  at: Offset,
  reason: FsError?,
  is_in_source: Bool,
) {
  trouble = match reason {
    some(it) => if is_in_source { in_source(it) } else { in_destination(it) }
    none => Trouble.draft_lost
  }

  storage = Link {
    ..healthy(),
    mishaps: Map.of_pairs([((edition("a", 6, :full), Size(at)), trouble)]),
    mishaps_recur: true,
  }

  bundles = [essential("a", 1000), essential("b", 1400), essential("c", 1400)]
  (_, after) = run_minute(bundles, storage)
  expect summary(after.present) == "b full, c full"
  if trouble is :draft_lost { expect after.note.contains("the storage kept failing") }
}

test "the note blames the storage for a version that kept failing" {
  storage = Link { ..healthy(), failing: [edition("a", 6, :full)] }
  (_, after) = run_minute([essential("a", 1000)], storage)
  expect after.note.contains("- ESSENTIAL a forecast for 2027-03-02: the storage kept failing.")
}

test "a version that's larger than any disk gives way to the other" {
  huge = Bundle { ..essential("a", 1, 10), full: ["70000000000000", "70000000000001"] }
  (_, after) = run_minute([huge], healthy())
  expect after.note.ends_with(
    "ONLY\n- ESSENTIAL a forecast for 2027-03-02: too large for the storage.\n"
  )
}
