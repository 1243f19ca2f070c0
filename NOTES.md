# Notes

## Rules that must always hold
1. A bundle appears only when all the files in one of its versions are there, whatever fails, and
   never with a file that has changed since the run first looked at it.
2. While an essential bundle is waiting, no optional material starts, and no time goes on reading
   folders, removing outdated ones or clearing leftovers, unless their room or name is wanted. The
   one exception is renaming the last run's work folder at the start. That's for rule 4: it stops a
   run that no lock kept out, and two runs could each remove the forecast that the other keeps.
3. An older forecast never replaces a newer one for the same place and day.
4. The climbers never lose a forecast that was in the folder, unless a better one is there. Nothing
   is removed for the sake of an incomplete folder, nor for one with checksums, unless this run has
   written it, or read it and found it right.
5. The note never says that a bundle is there when it isn't, and names every one that was omitted.
   An incomplete folder is never reported as a bundle, and nor is one that has been found damaged.
   A damaged folder is never called ok.
6. The program is finished by the deadline, even if the storage has stopped answering. The time
   that's kept back for the note follows how the storage is behaving now, for better or worse.
7. Apart from the exception for room below, no time goes on an essential bundle's full version while
   its smaller reduced version could still be finished and neither is there.
8. Where the storage's pace never changes, optional bundles cost no essential version that arrives
   in under half the time without them, within the limits that README.md gives.
9. No more than 1 MiB of a bundle is ever written and not yet synced.
10. Nothing from outside the source folder is ever copied.
11. A sound delivery is never replaced, removed or called incomplete because its source folders have
    changed.

## Other rules

### The list
- One place and day may have several topics, and a bundle only replaces one of its own topic.
- Only the issue time says which forecast is newer, so a mistaken time in the future holds its place
  until someone removes that folder. One outside the years 0 to 9999 UTC is refused.
- If the list has several forecasts of one place, day and topic, only the newest is sent. It's
  essential if any of them is, and has the highest of their priorities. A tie in time is refused.
- The list can't use the name SHA256SUMS.txt at a bundle's top, for a file or a folder, in any
  letter case.

### The source
- The run's first look at the source's files comes before the first note, and covers the bundles
  that are there already. The essential ones' folders are all listed then, and their files get a
  sixth of the time. The rest of those that have to be sent are looked at after that note.
- Optional bundles whose files weren't looked at in time get their turn, in order of priority, once
  no essential version that fits is left. They share a third of the time that's left, with at least
  a second each. One that overruns is only looked at again if there's nothing else to do.
- A file has changed if it has been rewritten, extended or replaced between that first look and its
  bundle's appearing. One that has only vanished since its copy hasn't. If the source is a link that
  has been pointed at another folder, the files that hadn't been looked at yet count as changed too.
- A listed folder stands for the files that it has when the run first looks. They keep their paths,
  and one that several entries cover is sent once. Empty subfolders are left out, and so are names
  that begin with a dot, unless the list has them itself. The version is abandoned if the entry
  isn't a folder, has no file to send, or has a subfolder that can't be listed.
- A listed folder may be a link to a folder inside the source. A link below it is treated as if it
  had been named, so it costs the version unless it leads to a file inside the source.
- A listed folder never includes the outgoing one or anything in it. A link is left out if it leads
  to the outgoing folder, or into one that's inside the source.
- Names in a source folder that differ only in case are all sent, unless the storage ignores case.
  Then the version is abandoned before it's begun, as having a name that the storage refuses.
- The screen names the first new file of each delivered bundle, unless the list has a later issue.

### What's copied next
- "Most useful" means as many bundles as possible, in order of priority, before any time goes on
  full versions. That's applied first to the essential bundles, and then to the optional ones.
  Priorities only rank: several small bundles never outvote one above them.
- An essential bundle stops waiting when one of its versions is in the folder, or when none of them
  can be read, has room, or could be finished even at twice the best speed measured. One that
  becomes possible again is waiting again.
- A waiting bundle goes as its reduced version if that has fewer bytes and is predicted to finish.
  Where the storage reports room for the full version but not for both, the full one goes first if
  that leaves twice the time that the waiting bundles' quickest versions need, and room for the
  others.
- An optional bundle goes in full straight away if that leaves the time and the room for the other
  missing ones that fit.
- A version is only predicted not to fit as far as pieces like its own have shown that. Until then
  it's copied in its turn, which measures them. If nothing is predicted to fit, the closest version
  is copied until time is up, in case the speed rises.
- If it's just after a stall that nothing seems to fit, up to three more pieces are copied, to be
  sure of the speed, before optional folders are read or their sources looked at.
- The plan can't change while a piece is being written, so after a collapse in speed it reacts late.
  The deadline still cuts the piece off.

### Failures
- A version is abandoned if one of its files can't be read, changes during the run, or is a link
  that leads out of the source folder, or if the storage has no room for it, refuses its name or
  size, or takes two of its files' names for one. Other storage failures are retried until time is
  up, from the last piece that was saved.
- A reduced version that fails three times running gives way to the full one. It's tried again every
  two seconds, in case the cause was an outage, until it has failed while other copies worked.
- A version whose unfinished copy has disappeared twice is only begun again once nothing else has
  been copied for two seconds.
- A second run on the same outgoing folder is turned away, if the storage has locks.
- A line that nobody is reading is dropped or cut short, on standard error too, so as to keep the
  deadline. So are the lines of the next second.

### Room
- A version that's larger than the reported room is still tried, in case the report is wrong, but
  after the others. An essential bundle that's waiting is tried before any optional one even so.
- Room is wanted when the storage says that it's full, or reports too little for the waiting
  essential bundle that would otherwise go next. Leftovers then go first, and then folders one at a
  time, until there's enough. Leftovers also go for any other version that's next and lacks room,
  and once the essential bundles' folders have been read, so does a reading that a removal waits
  for. Before a version is abandoned for lack of room, other unfinished copies go too.
- A folder only goes after its replacement is safely there, even if it's incomplete or damaged, so
  there has to be room for both.
- A version that had no room is taken up again when the storage reports enough. If it had already
  said so, the figure has to rise by what was still to be copied. That's looked at after each
  delivery and after a stall. Where the storage doesn't report its room, it stays abandoned.

### Judging the folders that are there
- The outgoing folder is the only memory, so a bundle that has been taken out is sent again. Files
  and folders with other names are left alone, apart from NOTE.txt and .unfinished-*.
- Each folder of a place, day and topic in the list is looked into once, at the start. Before any
  removal, the folder that makes it needless is looked into again.
- A folder should have the files that the list gives for its issue and version, even if a newer
  issue keeps that one from being sent. Where the list gives none, it should have some file at any
  depth. Only regular files count, and its checksums don't.
- One whose checksums are right only needs each file that the list itself names, and some file below
  each listed folder. One that has lost a file, or has no checksums, needs all the files that its
  source folders have now.
- If the source has no files to give for a listed folder, a delivered one only needs some file below
  that name, and its checksums speak for the rest. Until its source has been listed, a folder that
  has to have the source's files counts as incomplete, but only goes for a better one.
- That a folder has lost a listed folder's file is told without reading, by its checksums being
  longer than its files account for, and its lacking a file that the source has. Otherwise, as when
  stray files hide the loss, it's the reading that finds it, and the folder is called damaged.
- A folder that can't be looked into in three tries counts as incomplete, and so isn't read. It
  still goes for a better one, but isn't replaced, or removed for a reduced version, until it has
  been seen to lack a file.

### Reading
- A folder is damaged if a file that its checksums name is missing, unreadable, not a regular file
  or different, or if they're malformed, miscounted, name no file or lead outside it. Other files in
  it don't matter.
- A run reads a folder once at most. Those that count as essential bundles are read as soon as none
  is waiting. Once nothing that's predicted to fit is left to copy, so are those that count as
  optional bundles, and then any for whose sake another would be removed. A removal waits for that
  reading, which comes at once if the room is wanted.
- Checksums are malformed unless they're exactly as a run writes them: in order, with no name twice,
  in lower-case hex, and with a line feed after each line. A file named `-` is written as `./-`.
- A file counts as unreadable after three tries, or one if it's forbidden. A reading ends at the
  first bad file that it meets, so that one decides whether the folder was only unreadable. While
  the whole storage is away, the reading waits for it.
- A reading gives way when three pieces in a row have shown that it can't be finished in time, or
  two haven't returned within a sixth of the time that's left. It goes on from there if there's
  nothing else to do, in case the speed rises.

### Removing
- Once no essential bundle is waiting, outdated folders go before anything else is copied, unless
  that has to wait for a reading. What there's no time for is left to the next run, and doesn't
  change the exit code.
- An incomplete or damaged folder stays until a whole version of the same issue or a later one is
  there. One that was only unreadable goes only for its own replacement or a better one.
- A newer forecast replaces an older one even if it's reduced and the older one is full. The best
  forecast for each past day stays.
- Places, days and topics that aren't in the list are only looked into if they have several folders,
  when it's time for removals. The latest days come first, and the search ends after half a second
  spent in vain, not counting readings. An outdated folder that lies behind that many emptied ones
  stays.
- A removal that fails gets three tries, and more whenever room is wanted and after the final note.
  Meanwhile the copying goes on.
- If the next removal isn't predicted to end before the copying has to, it isn't begun, and nothing
  more is copied but missing essential bundles. After the final note, one is only begun if there's
  time for it and to clear the work folder.
- Where the storage can't swap two folders, a crash in replacing an incomplete or damaged one may
  leave neither.
- Unfinished copies are kept in a work folder, .unfinished-*, which a crash or the deadline leaves
  behind. Later runs remove those leftovers without resuming, half a second's worth at a time.
  Ctrl-C stops that. They stay while any version might still be finished, unless their room is
  wanted, and what there's no time to clear costs neither the final note nor the exit code.

### The note and its time
- Until the provisional note is saved, the last run's note is there, with its own date.
- Copying stops early to leave time for the note: a thirtieth of the time (at least a second), six
  syncs and twice the note's bytes, at the latest pace, and two listings of the outgoing folder, at
  the quickest seen. That's more than half of the time only if the note can't do with less. The
  bytes include a line for each folder that was outdated or incomplete at the start, and for each
  bundle whose folder had yet to be read. A bundle that's ready isn't held back for the note's sake.
- A long reading stops now and then to time a small hidden write, for the sake of the note.
- A stall that has passed costs only its own length. Once the storage has been healthy for ten
  seconds, copying goes on as late as with no stall, to within two seconds.
- A long delay may be a stall or a slower pace, so if the note would be at risk, the final one is
  saved at once. If the storage then proves quick, the provisional note is put back and the copying
  goes on. So a note is only the last one once the program has exited.
