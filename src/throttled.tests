// A whole run on the simulated disk, whose writes take as long as a slow link's would.
import io
import system { FakeDisk, FakeStdout }
import tasks
import unix
import ./folders { Folders }
import ./forecast { Edition }
import ./manifest { FileName, SourceName }
import ./progress { Audience, StandardOutput }
import ./session
import ./storage { Answer, Look, Request, SourceFile, Storage, Trouble }

with Fs, Disk, FileInfo, FileControl = FakeDisk.new()
with Stdout = FakeStdout.new(), Audience = StandardOutput.new(is_terminal: false)

type Throttled { folders: Folders }

// It writes 100 kB/s, and each sync takes 30 ms.
fn wait_for(bytes: Int, syncs: Int) {
  if tasks.sleep(10us * bytes + 30ms * syncs) is not :woke { fail Trouble.interrupted }
}

Throttled is Storage {
  fn list_sources(edit self, edition: Edition) { @folders.list_sources(edition) }
  fn stat_sources(edit self, edition: Edition) { @folders.stat_sources(edition) }

  fn source_files(self, entries: [SourceName]) -> List<SourceFile> {
    @folders.source_files(entries)
  }

  fn open(edit self) { @folders.open() }
  fn has_leftovers(self) -> Bool { @folders.has_leftovers() }
  fn clear_leftovers(edit self) { @folders.clear_leftovers() }
  fn list(edit self) -> List<Edition> { @folders.list() }
  fn look(self, edition: Edition) -> Look { @folders.look(edition) }
  fn first_new_file(self, edition: Edition) -> FileName? { @folders.first_new_file(edition) }

  fn read(edit self, edition: Edition, request: Request) -> Answer {
    @folders.read(edition, request)
  }

  fn discard(edit self, draft: Edition) { @folders.discard(draft) }
  fn free_space(self) -> Int? { @folders.free_space() }
  fn keep_room(edit self, size: Size) { @folders.keep_room(size) }
  fn close(edit self) { @folders.close() }

  fn copy_piece(edit self, draft: Edition, file: SourceFile, at: Size, size: Size) {
    wait_for(size, syncs: 1)
    @folders.copy_piece(draft, file, at, size)
  }

  fn add_checksums(edit self, draft: Edition, files: [SourceFile], at: Size, size: Size) {
    wait_for(size, syncs: 1)
    @folders.add_checksums(draft, files, at, size)
  }

  fn publish(edit self, draft: Edition, files: [SourceFile], is_damaged: Bool) {
    wait_for(0, syncs: 4)
    @folders.publish(draft, files, is_damaged)
  }

  fn retire(edit self, edition: Edition) {
    wait_for(0, syncs: 3)
    @folders.retire(edition)
  }

  fn probe(edit self, size: Size) {
    wait_for(size, syncs: 1)
    @folders.probe(size)
  }

  fn save_note(edit self, text: Str) {
    wait_for(text.size, syncs: 2)
    @folders.save_note(text)
  }
}

const listing = """
  \{"bundles": [
    \{"place": "everest", "day": "2027-05-14", "issued": "2027-05-13T06:00:00Z", "essential": true,
     "full": ["summit.txt", "wind/"], "reduced": ["summit.txt"]}
  ]}
  """

const full = "2027-05-14_everest_forecast_issued-2027-05-13T060000Z_full"
const reduced = "2027-05-14_everest_forecast_issued-2027-05-13T060000Z_reduced"

const too_slow =
  "REDUCED VERSION ONLY\n- ESSENTIAL everest forecast for 2027-05-14: not enough time.\n"

fn fill_source(chart_size: Size) {
  Disk.files["in/summit.txt"] = copy "Summit wind 115 km/h\n".bytes
  Disk.files["in/wind/300hpa.grib"] = List.filled(chart_size, u8('a'))
  Disk.files["in/wind/upper/200hpa.grib"] = []
  io.make_folders("out")
}

// Returns the note.
fn run_minute() -> Text {
  (catalog, deadline) = (manifest.parse(listing), Clock.monotonic() + 1m)
  var storage = Throttled { folders: Folders.new("in", "out", catalog.files) }
  expect session.run(edit storage, catalog.to_send, deadline) is :essentials_delivered
  expect Clock.monotonic() <= deadline
  io.read_text("out/NOTE.txt")
}

test "the sizes of a listed folder's files count in the plan" {
  fill_source(chart_size: 20_000_000)
  expect run_minute().ends_with(too_slow)
  expect io.list_names("out").join(" ") == "{reduced} NOTE.txt"
}

test "delivered charts still count if there'd be no time to send them again with a new one" {
  fill_source(chart_size: 3)
  _ = run_minute()
  Disk.files["in/wind/late.grib"] = List.filled(20_000_000, u8('a'))
  expect run_minute().ends_with("Nothing was omitted.\n")
  expect io.list_names("out").join(" ") == "{full} NOTE.txt"
  expect io.read("out/{full}/wind/300hpa.grib") == "aaa".bytes
}

test "a listed folder that fits in the time is sent" {
  fill_source(chart_size: 2_000_000)
  expect run_minute().ends_with("Nothing was omitted.\n")
  expect io.list_names("out").join(" ") == "{full} NOTE.txt"
}
