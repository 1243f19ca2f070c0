# Notes

## Open questions about the spec
- If only the reduced version of an issue was delivered, should a later run still send the full one
  when their listed folders have changed since? For now it does, with the files that are there then,
  and the reduced one goes. The other choice is to wait for a later issue time.

## Rules that must always hold
1. A bundle appears only when all the files in one of its versions are there, whatever fails.
2. Optional material never starts while an essential bundle is waiting.
3. An older forecast never replaces a newer one for the same place and day.
4. The climbers never lose a forecast that was in the folder, unless a better one is there.
5. The note never says that a bundle is there when it isn't, and names every one that was omitted.
6. The program is finished by the deadline, even if the storage has stopped answering.
7. Apart from the exception for room below, no time goes on an essential bundle's full version while
   its smaller reduced version could still be finished and neither is there.
8. The time that's kept back for the note follows how the storage is behaving now, whether it has
   got better or worse.
9. No more than 1 MiB of a bundle is ever written and not yet synced.
10. An incomplete folder is never reported as a bundle, and never costs the climbers a whole one.
11. While an essential bundle is waiting, no time goes on removing an outdated folder whose room and
    name aren't wanted.
12. A damaged folder is never called ok, and once found is never reported as a bundle.
13. Nothing is removed for the sake of a folder with checksums, unless this run has written it, or
    read it and found it right.
14. While an essential bundle is waiting, no time goes on reading folders, except for room that's
    wanted.
15. Nothing from outside the source folder is ever copied.
16. A sound delivery is never replaced, removed or called incomplete because its source folders have
    changed.
17. While an essential bundle is waiting, no time goes on leftovers whose room isn't wanted, apart
    from renaming the last run's folder at the start. That's for rule 4: it stops a run that no lock
    kept out, and two runs could each remove the forecast that the other keeps.
18. Where the storage's pace never changes, optional bundles cost no essential version that arrives
    in under half the time without them, within the limits that README.md gives.
19. A bundle never appears with a file that has changed since the run first looked at it.

## Other rules
- An essential bundle stops waiting when one of its versions is in the folder, or when it's
  abandoned: none of its versions can be read, has room, or could be finished even at twice the best
  speed measured. One that becomes possible again is waiting again.
- "Most useful" means as many bundles as possible, in order of priority, before any time goes on full
  versions. That's applied first to the essential bundles, and then to the optional ones. Priorities
  only rank: several small bundles never outvote one above them.
- One place and day may have several topics, and a bundle only replaces one of its own topic.
- A newer forecast replaces an older one even if it's reduced and the older one is full. The older
  one goes only after the newer one is safely there, so there has to be room for both.
- Only the issue time says which forecast is newer. Corrected files need a later one, and a mistaken
  time in the future holds its place until someone removes that folder.
- If bundles.json has several forecasts of one place, day and topic, only the newest is sent. It's
  essential if any of them is, and has the highest of their priorities. A tie in time is refused.
- An issue time outside the years 0 to 9999 UTC is refused, since no folder's name can hold it.
- The outgoing folder is the only memory, so a bundle that has been taken out is sent again. Files
  and folders with other names are left alone, apart from NOTE.txt and .unfinished-*. The best
  forecast for each past day stays.
- Only regular files make a folder whole, and links don't. The files that bundles.json lists count
  even for an issue that a newer one keeps from being sent.
- The first look at the source's files comes before the first note, and covers the bundles that are
  there already. The essential ones get a sixth of the time then. The rest of those that have to be
  sent are looked at after that note.
- If the source is a link that has been pointed at another folder, the files that hadn't been looked
  at yet count as changed too.
- Optional bundles whose source files weren't looked at in time get their turn, in order of
  priority, once no essential version that fits is left. They share a third of the time that's left,
  with at least a second each. One that overruns is only looked at again if there's nothing else to
  do.
- Until its source has been listed, a folder that has to have the source's files counts as
  incomplete, but only goes for a better one.
- The folders that the list names are listed once, the essential ones before the first note. One may
  be a link to a folder inside the source. A link to a folder that's found below one can't be read
  as a file, so it costs the version, as does a subfolder that can't be listed.
- If the source has no files to give for such an entry, a delivered folder only needs some file
  below that name, and its checksums speak for the rest.
- That a folder has lost a listed folder's file is told without reading, by its checksums being
  longer than its files account for, and its lacking a file that the source has. Otherwise, as when
  stray files hide the loss, it's the reading that finds it, and the folder is called damaged.
- The screen names the first new file of each delivered bundle, unless the list has a later issue.
- A link in a listed folder is left out if it leads to the outgoing folder, or into one that's
  inside the source.
- Names in a source folder that differ only in case are all sent, unless the storage ignores case.
  Then the version is abandoned before it's begun, as having a name that the storage refuses.
- A folder that can't be looked into in three tries counts as incomplete, and so isn't read. It still
  goes for a better one, but isn't replaced, or removed for a reduced version, until it has been seen
  to lack a file.
- An incomplete or damaged folder isn't removed for its room, so there has to be room for its
  replacement too. Where the storage can't swap two folders, a crash in the replacement may leave
  neither.
- Each folder of a place, day and topic in the list is looked into once, at the start. Before any
  removal, the folder that makes it needless is looked into again.
- Other places, days and topics are only looked into if they have several folders, when it's time
  for removals. The latest days come first, and the search ends after half a second spent in vain.
  An outdated folder that lies behind that many emptied ones stays. Reading isn't part of the search.
- Checksums are malformed unless they're exactly as a run writes them: in order, with no name twice,
  in lower-case hex, and with a line feed after each line. A file named `-` is written as `./-`.
- SHA256SUMS.txt is refused as the name of a subfolder at a bundle's top too.
- A file counts as unreadable after three tries, or one if it's forbidden. A reading ends at the
  first bad file that it meets, so that one decides whether the folder was only unreadable. While
  the whole storage is away, the reading waits for it.
- A reading gives way when three pieces in a row have shown that it can't be finished in time, or two
  haven't returned within a sixth of the time that's left. It goes on from there if there's nothing
  else to do, in case the speed rises.
- If it's just after a stall that nothing seems to fit, up to three more pieces are copied, to be
  sure of the speed, before optional folders are read or their sources looked at.
- A long reading stops now and then to time a small hidden write, for the sake of the note.
- Unfinished copies are kept in .unfinished-*, which a crash or the deadline leaves behind. Later
  runs remove those leftovers without resuming, half a second's worth at a time. Ctrl-C stops that.
- Waiting essential bundles go in order of priority, each as its reduced version if that has fewer
  bytes and is predicted to finish. Their full versions follow as upgrades, before optional bundles.
- A reduced version that fails three times running gives way to the full one. It's tried again every
  two seconds, in case the cause was an outage, until it has failed while other copies worked.
- A version whose unfinished copy has disappeared twice is only begun again once nothing else has
  been copied for two seconds.
- Where the storage reports room for an essential bundle's full version but not for both, the full
  one goes first if that leaves twice the time that the waiting essential bundles' quickest versions
  need, and room for the others.
- A version that's larger than the reported room is still tried, in case the report is wrong, but
  after the others. An essential bundle that's waiting is tried before any optional one even so.
- An optional bundle goes in full straight away if that leaves the time and the room for the other
  missing ones that fit.
- A version is only predicted not to fit as far as pieces like its own have shown that. Until then
  it's copied in its turn, which measures them.
- If nothing is predicted to fit, the closest version is copied until time is up, in case the speed
  rises.
- Copying stops early to leave time for the note: a thirtieth of the time (at least a second), six
  syncs and twice the note's bytes, at the latest pace, and two listings of the outgoing folder, at
  the quickest seen. That's more than half of the time only if the note can't do with less. The bytes
  include a line for each folder that was outdated or incomplete at the start, and for each bundle
  whose folder had yet to be read.
- A bundle that's ready isn't held back for the note's sake.
- A stall that has passed costs only its own length. Once the storage has been healthy for ten
  seconds, copying goes on as late as with no stall, to within two seconds.
- A long delay may be a stall or a slower pace, so if the note would be at risk, the final one is
  saved at once. If the storage then proves quick, the provisional note is put back and the copying
  goes on. So a note is only the last one once the program has exited.
- A provisional note is saved first, and stays if the final one can't be. Until then, the last run's
  note is there, with its own date.
- A version is abandoned if one of its files can't be read, changes during the run, or is a link that
  leads out of the source folder, or if the storage has no room for it, refuses its name or size, or
  takes two of its files' names for one. Other storage failures are retried until time is up, from
  the last piece that was saved.
- Room is wanted when the storage says that it's full, or reports too little for the waiting
  essential bundle that would otherwise go next. Leftovers then go first, and then folders one at a
  time, until there's enough. Leftovers also go for any other version that's next and lacks room.
  Before a version is abandoned for lack of room, other unfinished copies go too.
- Once the essential bundles' folders have been read, a reading that a removal waits for also comes
  at once if the storage reports too little room for whatever would be copied next.
- A removal that fails gets three tries, and more whenever room is wanted and after the final note.
  Meanwhile the copying goes on.
- If the next removal isn't predicted to end before the copying has to, it isn't begun, and nothing
  more is copied but missing essential bundles. After the final note, one is only begun if there's
  time for it and to clear .unfinished-*.
- A version that had no room is taken up again when the storage reports enough. If it had already
  said so, the figure has to rise by what was still to be copied. That's looked at after each
  delivery and after a stall. Where the storage doesn't report its room, it stays abandoned.
- A source folder that's the outgoing one, or inside it, is refused, since the run could destroy it.
- A second run on the same outgoing folder is turned away, if the storage has locks.
- A line that nobody is reading is dropped or cut short, on standard error too, so as to keep the
  deadline. So are the lines of the next second.
- The plan can't change while a piece (1 MiB at most) is being written, so after a collapse in speed
  it reacts late. The deadline still cuts the piece off.
