# Reviews

## 2027-01-07, at 20b142d
Tried on the built program, on a real disk: links of each kind, odd and non-UTF-8 names, 300 levels
of subfolders, odd times and deadlines, closed output, a limit on file size, Ctrl-C, a kill, two runs
at once, a full disk, source folders that change during and between runs, 2,000 bundles, and 100,000
files. In 192 drawn runs with throttled syncs, half of them with a fall in speed, the deadline held
and the final note was saved every time. Not tried: FAT, a real USB stick or a network mount.

Each case starts with an empty `out`, and runs `copy-before today out --within 30s`. The list has one
essential bundle, everest's forecast for 2027-05-14, issued 2027-05-13T06:00:00Z, with `full` as
["summit.txt", "wind/"] and `reduced` as ["summit.txt"], unless the case says otherwise.

### Bugs
1. **One stray file in a cleared source folder destroys the delivered charts.**
   - Input: put forty charts in wind/, and run. Then `rm today/wind/*; touch today/wind/Thumbs.db`,
     and run again with the same list.
   - Right: the forty charts stay. By NOTES.md's rule 4 the climbers never lose a forecast unless a
     better one is there, and by README.md what was delivered still counts once its folder has been
     cleared. The open question in NOTES.md is about sending a gained file, not about losing others.
   - Seen: the full version is replaced by one whose wind/ holds only the empty Thumbs.db, so the
     charts are now in neither place. The note says "Bundles here: 1 of 1. Nothing was omitted.",
     nothing warns of the loss, and it exits with 0. Without Thumbs.db, the charts stay.
   - The same happens to yesterday's bundle if it's left in the list. Deliver one for 05-13, issued
     on 05-12, with `full` as ["wind/"]. Refill wind/ with the next model run's names, add a bundle
     for 05-14, and run. The folder for 05-13 loses its charts, and gets the new run's under the old
     issue time.
2. **A file that changes after its own copy, but before its bundle appears, goes out unnoticed.**
   - Input: no `reduced`. wind/300hpa.grib is "abc", as if its download had paused, and wind/zz.grib
     is 200 MB. Slow the storage with `strace -f -o /dev/null -e trace=fsync -e
     inject=fsync:delay_exit=20000`. A second into the run, `echo def >> today/wind/300hpa.grib`.
   - Right: the version is abandoned, with "its files changed during the copy". NOTES.md says that it
     is if one of its files "changes during the run".
   - Seen: seconds after the change, the full version appears with just "abc" in that file. The note
     says that nothing was omitted, and it exits with 0. A second run calls the folder ok and copies
     nothing, so the climbers keep the cut-off chart.
3. **Some links to a file inside the source cost the version.**
   - Input: with `home` a link to the working folder, `cd home` and `ln -s "$PWD/today/summit.txt"
     today/wind/latest.txt`. Or, anywhere, `ln -s ../../today/summit.txt today/wind/latest.txt`.
   - Right: the full version arrives. README.md only asks that a link "lead to a file inside the
     day's folder", and both do.
   - Seen: only the reduced version arrives, with "its files couldn't be read". Standard error says
     that the link "points outside its folder", and advises editing package.stet. The first link
     works if SOURCE is given as "$PWD/today".

### For the owner to decide
These are as README.md or NOTES.md says, but could hurt.
- **A sound forecast is disowned when its source folder gains something that can't be sent.** With no
  `reduced`, deliver the bundle, add a dangling link to wind/, and run again. The note says "0 of 1",
  lists it as OMITTED, and tells the climbers to ignore their only forecast as incomplete. It exits
  with 1, while `--check` says "1 of 1 ok." A sound full version is disowned in the same way if it
  gains an ordinary file and there's no room for a second copy.
- **A huge optional folder can cost the essential bundle.** With a one-byte essential bundle, an
  optional folder of 100,000 files and `--within 3s`, nothing was copied. It exited with 2 and blamed
  the storage, which was healthy. With 10s the essential bundle arrived.
- **An outgoing folder inside a listed one is sent into itself.** With today/wind/out as OUTGOING,
  each run sends the bundle again with the last copy inside it: 5, 10, 15 and then 20 files.
- **A folder that has lost its checksums passes without a word,** even under NOT CHECKED. It did with
  summit.txt cut to one byte, and with 22 of its forty charts gone once wind/ had been cleared. Both
  times the note said "Nothing was omitted."
