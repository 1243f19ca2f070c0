// Ctrl-C and the other signals end the copying, and still leave the note.
import tasks
import unix
import server/scenarios { becomes_true, set_disk_fault, start_command, write_file }
import ../main { command, note, outgoing }
import ./two_bundles { expect_rules_hold, k2_full, sent, with_two_bundles }

test "Ctrl-C ends the copying, and the note says what's missing" with scenarios {
  with_two_bundles(() => {
    set_disk_fault(:slow(500ms))
    process = start_command(command)
    expect becomes_true(1m, () => process.stdout().contains("copying lhotse"))
    process.signal(:int)
    expect process.wait_for_exit(30s) == 130
    expect outgoing() == sent(k2_full).paths() + ["NOTE.txt"]
    expect note().contains("- lhotse forecast for 2027-03-02: the copying was stopped early.")
  })
}

test "Ctrl-C leaves the final note however early in the run it comes" with scenarios {
  with_two_bundles(() => {
    write_file("out/NOTE.txt", "yesterday's")
    set_disk_fault(:slow(500ms))
    process = start_command(command)
    _ = tasks.sleep(100ms + 250ms * each(0..24))
    process.signal(:int)
    expect process.wait_for_exit(30s) == 130
    expect_rules_hold()
    expect note().contains("Bundles here") and not outgoing().any(path => path.starts_with("."))
  })
}

test "after a signal, storage that hangs gets thirty seconds for the note" with scenarios {
  with_two_bundles(() => {
    set_disk_fault(:slow(100ms))
    process = start_command("in out --within 1h")
    expect becomes_true(1m, () => process.stdout().contains("copying k2"))
    set_disk_fault(:stalled("out"))
    (signal, exit_code) = each((unix.SignalKind.int, 130), (:term, 143), (:hup, 129))
    process.signal(signal)
    expect process.wait_for_exit(29s) is none

    recovers = each(true, false)
    if recovers { set_disk_fault(:ok) }
    expect process.wait_for_exit(2s) == exit_code
    set_disk_fault(:ok)
    expect_rules_hold()
    expect note().contains(if recovers { "stopped early" } else { "Copying did not finish." })
  })
}
