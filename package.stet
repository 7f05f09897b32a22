stet 55 sha384:26ddffcae810c9e652173bd82c143449b901fbec22662ef3d37be99e9c436ea6b13803723d2f2c6d0cbd96cded67af8a

// All that this program may access. If its code needs more, stet check says what to add.
limits src/main.stet
  // Besides /proc, it has to find where a hand-in's link leads, which may be anywhere.
  may read anything
  // Listing all of /tmp would keep a file that's named there from being a link to somewhere else.
  may edit args, $TMPDIR, /tmp/tmp-*
  may run anything
  only src/runner may use exec.any_command
  only src/results_folder may use system.Path.any_links
