# Reviews

## 2027-01-07, at 20b142d
Tried on the built program, on a real disk: links of each kind, odd and non-UTF-8 names, 300 levels
of subfolders, odd times and deadlines, closed output, a limit on file size, Ctrl-C, a kill, two runs
at once, a full disk, source folders that change during and between runs, 2,000 bundles, and 100,000
files. In 192 drawn runs with throttled syncs, half of them with a fall in speed, the deadline held
and the final note was saved every time. Not tried: FAT, a real USB stick or a network mount.

Each case starts with an empty `out`, and runs `copy-before today out --within 30s`. The list has one
essential bundle, everest's forecast for 2027-05-14, issued 2027-05-13T06:00:00Z, with `full` as
["summit.txt", "wind/"] and `reduced` as ["summit.txt"], unless the case says otherwise.

### Bugs
1. **One stray file in a cleared source folder destroys the delivered charts.**
   - Input: put forty charts in wind/, and run. Then `rm today/wind/*; touch today/wind/Thumbs.db`,
     and run again with the same list.
   - Right: the forty charts stay. By NOTES.md's rule 4 the climbers never lose a forecast unless a
     better one is there, and by README.md what was delivered still counts once its folder has been
     cleared. The open question in NOTES.md is about sending a gained file, not about losing others.
   - Seen: the full version is replaced by one whose wind/ holds only the empty Thumbs.db, so the
     charts are now in neither place. The note says "Bundles here: 1 of 1. Nothing was omitted.",
     nothing warns of the loss, and it exits with 0. Without Thumbs.db, the charts stay.
   - The same happens to yesterday's bundle if it's left in the list. Deliver one for 05-13, issued
     on 05-12, with `full` as ["wind/"]. Refill wind/ with the next model run's names, add a bundle
     for 05-14, and run. The folder for 05-13 loses its charts, and gets the new run's under the old
     issue time.
2. **A file that changes after its own copy, but before its bundle appears, goes out unnoticed.**
   - Input: no `reduced`. wind/300hpa.grib is "abc", as if its download had paused, and wind/zz.grib
     is 200 MB. Slow the storage with `strace -f -o /dev/null -e trace=fsync -e
     inject=fsync:delay_exit=20000`. A second into the run, `echo def >> today/wind/300hpa.grib`.
   - Right: the version is abandoned, with "its files changed during the copy". NOTES.md says that it
     is if one of its files "changes during the run".
   - Seen: seconds after the change, the full version appears with just "abc" in that file. The note
     says that nothing was omitted, and it exits with 0. A second run calls the folder ok and copies
     nothing, so the climbers keep the cut-off chart.
3. **Some links to a file inside the source cost the version.**
   - Input: with `home` a link to the working folder, `cd home` and `ln -s "$PWD/today/summit.txt"
     today/wind/latest.txt`. Or, anywhere, `ln -s ../../today/summit.txt today/wind/latest.txt`.
   - Right: the full version arrives. README.md only asks that a link "lead to a file inside the
     day's folder", and both do.
   - Seen: only the reduced version arrives, with "its files couldn't be read". Standard error says
     that the link "points outside its folder", and advises editing package.stet. The first link
     works if SOURCE is given as "$PWD/today".

### For the owner to decide
These are as README.md or NOTES.md says, but could hurt.
- **A sound forecast is disowned when its source folder gains something that can't be sent.** With no
  `reduced`, deliver the bundle, add a dangling link to wind/, and run again. The note says "0 of 1",
  lists it as OMITTED, and tells the climbers to ignore their only forecast as incomplete. It exits
  with 1, while `--check` says "1 of 1 ok." A sound full version is disowned in the same way if it
  gains an ordinary file and there's no room for a second copy.
- **A huge optional folder can cost the essential bundle.** With a one-byte essential bundle, an
  optional folder of 100,000 files and `--within 3s`, nothing was copied. It exited with 2 and blamed
  the storage, which was healthy. With 10s the essential bundle arrived.
- **An outgoing folder inside a listed one is sent into itself.** With today/wind/out as OUTGOING,
  each run sends the bundle again with the last copy inside it: 5, 10, 15 and then 20 files.
- **A folder that has lost its checksums passes without a word,** even under NOT CHECKED. It did with
  summit.txt cut to one byte, and with 22 of its forty charts gone once wind/ had been cleared. Both
  times the note said "Nothing was omitted."

## 2027-01-07, at 11ce97d
The code is as at the last review, so its findings stand. This one slowed the built program's calls
on the outgoing folder, one at a time: writes by their size, and syncs and removals by a fixed time.
It compared what arrived with what would have fitted, by hand and in 160 drawn runs at steady speeds
of 20 kB/s to 8 MB/s. In all of those the deadline held, the note was saved and `--check` found no
damage. Also tried, with no fault found: storage without locks, `fchmod`, `renameat2` or `openat2`;
files, links, pipes and folders under the names that a run uses; a byte-order mark, a repeated key
and an empty list; and a hangup under `nohup`. Not tried: a real USB stick or network mount.

Each case starts with an empty `out`, and runs `copy-before today out --within 60s`. "Forecast" is
everest's essential one for 2027-05-14, issued 2027-05-13T06:00:00Z, and "clouds" is an optional
topic beside it. Neither has a `reduced` unless the case says so. The storage's pace never changes.

### Bugs
1. **Clearing yesterday's unfinished copy can take all of today's time.**
   - Input: the forecast is a two-byte summit.txt, and clouds is tiles/, with 6,000 files of 2 kB.
     Run under `strace -f --seccomp-bpf -o /dev/null -e trace=fsync,unlinkat -e
     inject=fsync:delay_exit=10000 -e inject=unlinkat:delay_exit=20000`. That ends normally, with
     clouds omitted and some 5,000 tiles left in .unfinished-*. Then list only a two-byte forecast for
     05-15, and run in the same way.
   - Right: the forecast and a new note arrive, which takes about a second. The storage has ample
     room, and no owner would put hidden leftovers of an optional bundle before an essential one.
   - Seen: all 60 s go on the leftovers. It says "nothing was copied: the storage didn't answer in
     time" and exits with 2. Yesterday's note stays, and some of the leftovers do too.
2. **An essential bundle of tiny files is given up for an optional one, with five times the time that
   it needs.**
   - Input: 10 kB/s, with syncs of 10 ms. The forecast is stations/, which has 0-index.txt of 5,000
     bytes and s0000 to s0399 of 60 bytes each. Clouds is one file of 480 kB.
   - Right: the forecast arrives first, by NOTES.md's rule 2. Listed alone, it takes 11 s.
   - Seen: in the first second it's set aside for clouds, and it's only taken up again with 8 s left.
     It's omitted for "not enough time", with exit 1, in three runs of three. Clouds arrived in two
     of them. With the index named z-index.txt, the forecast arrives in 10 s.
3. **A hopeless essential bundle of mid-sized files keeps everything else out.**
   - Input: 1 MB/s, with syncs of 5 ms. The forecast is wind/, with 1,500 files of 100 kB. Clouds is
     one file of 15 MB.
   - Right: clouds arrives. By NOTES.md, an essential bundle stops waiting if it couldn't be finished
     at twice the best speed measured, and at 2 MB/s this one would take 75 s.
   - Seen: it measures 1.0 MB/s, but copies the forecast until 5 s are left. The note says "0 of 2".
     With the same 150 MB in one file, it turns to clouds in the first second, and delivers it.
4. **Fast storage with slow syncs is taken for slow storage, which costs an essential full version.**
   - Input: 8 MB/s, with syncs of 100 ms. The forecast's `full` is summit.txt, of 6,000 bytes, and a
     wind.grib of 100 MB. Its `reduced` is summit.txt. Clouds is a folder of 400 files of 300 bytes.
   - Right: the full version arrives, since NOTES.md puts it before optional bundles. Listed alone,
     the forecast's two versions take 26 s.
   - Seen: it reckons the speed at 488 kB/s, sets the full version aside in its first second, and
     spends 41 s on clouds. The forecast is REDUCED VERSION ONLY, for "not enough time".
5. **A file that changes during the run, before its own copy, can go out under the old issue time.**
   - Input: with syncs of 1 s, `today` is a link to one day's folder. A second into the run, point it
     at the next day's, which has its own bundles.json and summit.txt. Or, at 1 MB/s, deliver clouds,
     damage its file in `out`, and add a forecast of 5 MB to the list. Two seconds into the next run,
     rewrite clouds' file in the source.
   - Right: the version is abandoned, as NOTES.md says of a file that "changes during the run".
   - Seen: the new bytes arrive under the old day and issue time. The note says that nothing was
     omitted, and it exits with 0. The last review's bug 2 is a change after the file's copy.

### For the owner to decide
README.md or NOTES.md allows these, but they could hurt.
- **A slip in the list deletes a sound full version.** Deliver `full` as ["summit.txt", "wind/"], with
  `reduced` as ["summit.txt"]. Add "snow.txt", which the source lacks, to `full`, and run again. The
  reduced version is sent, the forty delivered charts are removed, and it exits with 0. Likewise one
  damaged chart costs the other 39, if wind/ has been cleared in the source.
- **Work on other folders can cost an essential bundle.** With 20 ms for each file that's opened, a
  delivered optional folder of 1,500 files took all of a 20 s run to look into, and nothing was
  copied. With 20 ms for each that's removed, an outdated one of that size took all of a 30 s run
  after the reduced version, and cost a full one that needed 5 s.
- **The note can send the climbers to a damaged forecast.** If the new issue is omitted, it says "The
  one here is OLDER" without reading that one, even with time to spare. Its summit.txt was damaged,
  and the note didn't list it under NOT CHECKED.
- **The provisional note vouches for an incomplete folder.** It says that whatever "has no folder
  here was omitted". After a kill during the resending, the only folder there lacked a file, and
  nothing told the climbers to ignore it.
- **A good forecast is held back for one that can't be sent.** With two issues in the list, and a file
  of the newer one missing, the climbers get neither.
- **One moment's trouble is final.** A source that was away for 0.7 s cost the essential bundle, and
  the run ended with 28 of its 30 s unused. When .unfinished-* was deleted during a run, nothing more
  was copied to the healthy storage, and it waited out the deadline and exited with 3.
