// What `--check` says of a damaged folder, and how a run replaces one.
import tasks
import server/scenarios {
  CommandResult, becomes_true, main_host, power_loss, read_file, remove_file, run_command,
  set_disk_fault, start_command, write_file,
}
import ../main { check, command, expect_delivered, has_folder, ignore, note, outgoing }
import ./two_bundles {
  both_in_full, k2_full, k2_later, k2_older, k2_reduced, lhotse, listing, sent, with_two_bundles,
}

fn expect_check_says(words: Str) {
  expect check()
    == CommandResult { exit_code: 1, stdout: "{k2_full}: {words}.\n{lhotse}: ok.\n1 of 2 ok.\n" }
}

// Each is done to k2's full version, and leaves all of its files' names.
table Damage          | file: Str {
  cut_file            | "k2.txt"
  changed_file        | "k2.txt"
  longer_file         | "wind/500.grib"
  forbidden_file      | "wind/500.grib"
  cut_checksums       | "SHA256SUMS.txt"
  empty_checksums     | "SHA256SUMS.txt"
  outward_name        | "SHA256SUMS.txt"
  forbidden_checksums | "SHA256SUMS.txt"
}

fn Damage.inflict(self) {
  path = "out/{k2_full}/{@file}"
  had = read_file(path) else panic("it was delivered")
  match self {
    :cut_file => write_file(path, "ca")
    :changed_file => write_file(path, "palm")
    :longer_file => write_file(path, "{had},")
    :cut_checksums => write_file(path, "{had.lines()[..2].join("\n")}\n")
    :empty_checksums => write_file(path, "")
    :outward_name => write_file(path, had.replace("k2.txt", "../NOTE.txt"))
    :forbidden_file | :forbidden_checksums => main_host().edit_disk(disk => disk.denied = [path])
  }
}

// k2's full version is damaged, so its older forecast has to stay until one of today's is right.
fn expect_no_harm_from_damaged() {
  if has_folder(k2_full) { expect read_file("out/{k2_full}/SHA256SUMS.txt") is not none }
  has_full = read_file("out/{k2_full}/k2.txt") == "calm"
  if has_full { sent(k2_full).expect_right_checksums() }
  if has_full or read_file("out/{k2_reduced}/k2.txt") == "calm" { return }

  expect read_file("out/{k2_older}/a") == "storm"
  if note().contains("Bundles here") {
    expect ["OMITTED", "NOT CHECKED"].any(section => note().contains("{section}\n- ESSENTIAL k2"))
  }
}

// With no reduced version, the damaged folder is still there when its replacement is ready.
fn with_damaged_forecast(scene: fn()) {
  with_two_bundles(() => {
    expect run_command(command).exit_code == 0
    if each(true, false) {
      write_file("in/bundles.json", listing.replace(`, "reduced": ["k2.txt"]`, ""))
    }

    write_file("out/{k2_older}/a", "storm")
    remove_file("out/NOTE.txt")
    Damage.changed_file.inflict()
    scene()
  })
}

test "a check passes what a run has delivered, whatever else is there" with scenarios {
  with_two_bundles(() => {
    expect run_command(command).exit_code == 0
    for path in ["{k2_full}/.DS_Store", "theirs/a", ".unfinished-0/{k2_reduced}/a", k2_later] {
      write_file("out/{path}", "stray")
    }

    expect check()
      == CommandResult { exit_code: 0, stdout: "{k2_full}: ok.\n{lhotse}: ok.\n2 of 2 ok.\n" }
  })
}

test "a check fails a folder that has no bundles, or one with no checksums" with scenarios {
  with_two_bundles(() => {
    expect run_command("--check in") == CommandResult { exit_code: 1, stdout: "0 of 0 ok.\n" }
    expect run_command(command).exit_code == 0
    remove_file("out/{k2_full}/SHA256SUMS.txt")
    expect_check_says("no checksums")
  })
}

test "a check names the damaged file" with scenarios {
  with_two_bundles(() => {
    expect run_command(command).exit_code == 0
    damage = each(Damage.all)
    damage.inflict()
    expect_check_says("damaged: {damage.file}")
  })
}

test "a check names the first bad file, even if a later one is missing" with scenarios {
  with_two_bundles(() => {
    expect run_command(command).exit_code == 0
    remove_file("out/{k2_full}/wind/500.grib")
    expect_check_says("damaged: wind/500.grib")
    Damage.changed_file.inflict()
    expect_check_says("damaged: k2.txt")
  })
}

test "a damaged bundle is sent again" with scenarios {
  with_two_bundles(() => {
    expect run_command(command).exit_code == 0
    each(Damage.all.filter(it => it is not :forbidden_file | :forbidden_checksums)).inflict()
    expect run_command("in out --within 10s").exit_code == 0
    expect_delivered(both_in_full())
  })
}

test "an older forecast stays beside a damaged one that can't be sent again" with scenarios {
  with_two_bundles(() => {
    expect run_command(command).exit_code == 0
    write_file("out/{k2_older}/a", "storm")
    Damage.cut_file.inflict()
    remove_file("in/k2.txt")
    before = outgoing()
    if each(true, false) {
      expect run_command("in out --within 10s").exit_code == 1
      expect note().ends_with("""
        Bundles here: 1 of 2.

        OMITTED
        - ESSENTIAL k2 forecast for 2027-03-02: its files couldn't be read. The one here is OLDER, issued 2027-02-28 06:00 UTC.

        {ignore}- {k2_full}: damaged.

        """)
    } else {
      write_file("in/bundles.json", "{listing.cut_text(",\n").0}]}")
      expect run_command("in out --within 10s").exit_code == 0
      expect note().ends_with("Bundles here: 1 of 1. Nothing was omitted.\n")
    }

    expect outgoing() == before and read_file("out/{k2_full}/k2.txt") == "ca"
  })
}

test "a stray file or missing checksums don't make a run send anything" with scenarios {
  with_two_bundles(() => {
    expect run_command(command).exit_code == 0
    write_file("out/{k2_full}/.DS_Store", "stray")
    if each(true, false) { remove_file("out/{k2_full}/SHA256SUMS.txt") }
    before = outgoing()
    result = run_command("in out --within 10s")
    expect result.exit_code == 0 and not result.stdout.contains("copying") and outgoing() == before
    expect note().ends_with("Bundles here: 2 of 2. Nothing was omitted.\n")
  })
}

test "a damaged folder does no harm through kills, power cuts and disk errors" with scenarios {
  set_time_limit(120s)
  with_damaged_forecast(() => {
    supports_swaps = each(true, false)
    main_host().edit_disk(disk => disk.supports_swaps = supports_swaps)
    _ = simulate(() => run_command(command))
    expect_no_harm_from_damaged()
    power_loss()
    expect_no_harm_from_damaged()

    expect run_command(command).exit_code == 0
    power_loss()
    expect_delivered(both_in_full())
  })
}

test "one failed call, wherever it comes, doesn't keep a damaged folder from being replaced"
    with scenarios {
  set_time_limit(120s)
  with_damaged_forecast(() => {
    changes = each(0..80)
    main_host().edit_disk(disk => disk.failing_changes = [changes])
    expect run_command(command).exit_code == 0
    if changes == 79 {
      expect main_host().edit_disk(disk => disk.failing_changes.size) == 1
    }

    main_host().edit_disk(disk => disk.failing_changes.clear())
    power_loss()
    expect_delivered(both_in_full())
  })
}

test "where the storage has no locks, two runs at once replace a damaged folder" with scenarios {
  set_time_limit(120s)
  with_damaged_forecast(() => {
    main_host().edit_disk(disk => disk.has_flock = false)
    set_disk_fault(:slow(100ms))
    first = start_command(command)
    _ = tasks.sleep(200ms * each(0..15))
    second = start_command(command)
    expect becomes_true(61s, () => {
      expect_no_harm_from_damaged()
      first.exit_code() is not none and second.exit_code() is not none
    })

    expect read_file("out/{k2_full}/k2.txt") == "calm"
  })
}
