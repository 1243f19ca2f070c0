// What's refused before anything is changed.
import server/scenarios { read_file, run_command, write_file }
import ../main { outgoing, outgoing_folders, run_briefly }
import ./two_bundles { k2_older, listing, with_two_bundles }
import ./wind_folder { everest, with_wind_folder, write_list }

table Mistake   | arguments: Str                             | message: Str {
  no_deadline   | "in out"                                   | "give either --within or --until"
  two_deadlines | "in out --within 1m --until 2027-03-01T09:05:00Z" | "give either --within or --until"
  too_late      | "in out --until 2027-03-01T08:00:00Z"      | "the deadline has already passed"
  no_listing    | "out out --within 1m"                      | "\"out/bundles.json\": no such file or folder"
  one_folder    | "in --within 1m"                           | "too few arguments for SOURCE OUTGOING"
  check_missing | "--check elsewhere"                        | "no such file or folder"
  check_file    | "--check in/k2.txt"                        | "in/k2.txt"
  check_within  | "--check out --within 1m"                  | "--check takes one folder and nothing else"
  check_until   | "--check out --until 2027-03-01T09:05:00Z" | "--check takes one folder and nothing else"
  check_source  | "--check out in"                           | "--check takes one folder and nothing else"
  no_outgoing   | "in elsewhere --within 1m"                 | "\"elsewhere\": no such file or folder"
}

test "a mistake in the command changes nothing" with scenarios {
  with_two_bundles(() => {
    mistake = each(Mistake.all)
    result = run_command(mistake.arguments)
    expect result.exit_code == 2 and result.stderr.contains(mistake.message)
    expect outgoing() == ["{k2_older}/a", "{k2_older}/b"]
  })
}

test "a source that the run could overwrite or remove is refused" with scenarios {
  with_two_bundles(() => {
    source = each("out", "out/{k2_older}")
    write_file("{source}/bundles.json", listing.replace("k2.txt", "NOTE.txt"))
    write_file("{source}/NOTE.txt", "calm")
    before = outgoing()
    result = run_command("{source} ./out/ --within 1m")
    expect read_file("{source}/NOTE.txt") == "calm" and outgoing() == before
    expect result.exit_code == 2 and result.stderr.contains("SOURCE can't be OUTGOING or inside it")
  })
}

test "a folder's entry follows the rules for a name" with scenarios {
  with_wind_folder(() => {
    (full, message) = each(
      (each(`["/"]`, `["./"]`, `["../wind/"]`, `["wind//"]`), "must be a relative path"),
      (`["sha256sums.txt/"]`, "kept for the checksums"),
      (`["wind/", "wind/"]`, "none twice"),
    )
    write_list(everest(full))
    result = run_briefly()
    expect result.exit_code == 2 and result.stderr.contains(message)
    expect outgoing().is_empty() and outgoing_folders().is_empty()
  })
}
