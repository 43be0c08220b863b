stet 55 sha384:26ddffcae810c9e652173bd82c143449b901fbec22662ef3d37be99e9c436ea6b13803723d2f2c6d0cbd96cded67af8a

// All that this program may access. If its code needs more, stet check says what to add.
limits src/main.stet
  may edit $1
  may read args
  only src/main may use Stdout, Console
  only src/storage/ may use files  // So a batch or a calendar is read through folders.stet.
  nobody may use io.make_private_folders  // Its messages show the path unscreened.

// The layers. Each can import only the ones that have an entry here, and never in a cycle.
folder src/calendar trusted
folder src/matching trusted
folder src/storage trusted
