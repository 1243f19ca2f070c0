stet 55 sha384:26ddffcae810c9e652173bd82c143449b901fbec22662ef3d37be99e9c436ea6b13803723d2f2c6d0cbd96cded67af8a

// This doesn't narrow the files to SOURCE and OUTGOING, because under such limits a rename that
// hangs can't be abandoned, and holds the program past its deadline (test/slow_storage.sh).
// src/folders keeps to those two by paths and handles that can't lead out of them.
limits src/main.stet
  may edit anything
  only src/folders, src/folders/, src/main may use files
