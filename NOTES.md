# Notes

## Open questions about the spec
- **When does an essential bundle stop waiting?** Taken to be when one of its versions is in the
  folder, or when it's abandoned: none of its versions can be read, has room, or could be finished
  even at twice the best speed measured. One that becomes possible again is waiting again. The other
  reading, that an impossible essential bundle holds back everything else, would send less.
- **What is "most useful"?** Taken to be as many bundles as possible, in order of priority, before
  any time goes on full versions. That's applied first to the essential bundles, and then to the
  optional ones. Priorities only rank: several small bundles never outvote one above them.
- **May one place and day have several bundles,** such as a summary and wind charts? Taken to be
  yes, if they have different topics. A bundle only ever replaces one of its own topic.

## Rules that must always hold
1. A bundle appears only when all the files in one of its versions are there, whatever fails.
2. Optional material never starts while an essential bundle is waiting.
3. An older forecast never replaces a newer one for the same place and day.
4. The climbers never lose a forecast that was in the folder, unless a better one is there.
5. The note never says that a bundle is there when it isn't, and names every one that was omitted.
6. The program is finished by the deadline, even if the storage has stopped answering.
