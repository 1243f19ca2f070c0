// A bundle never appears with a file that has changed since the run first saw it.
import tasks
import server/scenarios {
  becomes_true, read_file, remove_file, set_disk_fault, start_command, write_file,
}
import ../main { command, has_folder, note, outgoing, run_briefly }
import ./wind_folder {
  clouds, clouds_full, everest, everest_full, with_forty_charts, with_wind_folder, write_list,
}

const changed = "2027-05-14: its files changed during the copy.\n"

fn has_copied(name: Str) -> Bool {
  outgoing().any(path => path.starts_with(".unfinished-") and path.ends_with(name))
}

type Change = rewritten | extended | replaced | made_a_folder | vanished

fn Change.make(self, path: Str) {
  had = read_file(path) else panic("it's in the source")
  if self is :replaced | :made_a_folder | :vanished { remove_file(path) }
  match self {
    :rewritten => write_file(path, had.upper_ascii())
    :extended => write_file(path, "{had}def")
    :replaced => write_file(path, had)
    :made_a_folder => write_file("{path}/a", had)
    :vanished => {}
  }
}

test "a version is abandoned if a file grows after its copy" with scenarios {
  with_forty_charts(() => {
    set_disk_fault(:slow(30ms))
    process = start_command(command)
    expect becomes_true(1m, () => has_copied("chart01.grib"))
    write_file("in/wind/chart00.grib", "wind/chart00.gribdef")
    expect process.wait_for_exit(1m) == 1 and outgoing() == ["NOTE.txt"]
    expect note().ends_with("0 of 1.\n\nOMITTED\n- ESSENTIAL everest forecast for {changed}")
  })
}

test "a damaged bundle isn't sent again from a file that has changed during the run"
    with scenarios {
  with_forty_charts(() => {
    write_file("in/clouds.png", "today's")
    write_list(clouds(`["clouds.png"]`))
    expect run_briefly().exit_code == 0
    write_file("out/{clouds_full}/clouds.png", "damaged")

    write_list("{clouds(`["clouds.png"]`)}, {everest(reduced: "null")}")
    set_disk_fault(:slow(100ms))
    process = start_command(command)
    _ = tasks.sleep(2s)
    write_file("in/clouds.png", "the next")
    expect process.wait_for_exit(1m) == 0 and has_folder(everest_full)
    expect note().contains("1 of 2.\n\nOMITTED\n- everest clouds for {changed}")
  })
}

// Each change comes in the middle of each of the run's syncs in turn, until after its last.
test "whenever a file changes, its bundle only appears if it had done so already" with scenarios {
  set_time_limit(120s)
  with_wind_folder(() => {
    write_list(everest(reduced: "null"))
    if each(false, true) { write_file("out/{everest_full}/stale", "") }
    (change, name) = (each(Change.all), each("summit.txt", "wind/300hpa.grib"))
    had = read_file("in/{name}")
    set_disk_fault(:slow(100ms))
    process = start_command(command)
    step = each(0..18)
    _ = tasks.sleep(50ms + 100ms * step)
    has_appeared = read_file("out/{everest_full}/{name}") is not none
    is_spared = has_appeared or (change is :vanished and has_copied(name))
    if step == 17 { expect has_appeared }
    change.make("in/{name}")

    expect process.wait_for_exit(1m) == (if is_spared { 0 } else { 1 })
    expect read_file("out/{everest_full}/{name}") == (if is_spared { had } else { none })
    if not is_spared and change is not :vanished { expect note().contains(changed) }
  })
}
