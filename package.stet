stet 55 sha384:26ddffcae810c9e652173bd82c143449b901fbec22662ef3d37be99e9c436ea6b13803723d2f2c6d0cbd96cded67af8a

// All that this program may access. If its code needs more, stet check says what to add.
//
// Every build warns that `$--socket` would be denied, at `wal.open` in src/journal.stet. That's
// harmless. The compiler can't follow the file names that the wal library builds, so it guesses that
// they may be any path on the command line. They're all inside `$--state`, and the socket is only
// listened on and connected to. Don't add it to `may read` or `may edit` to quiet the warning.
limits src/main.stet
  may read $--customers
  may edit $--state
  may listen on $--socket
  may run $--run *
  may connect to $--socket
  only src/condenser, src/ledger may use src/answers.Answer.new
