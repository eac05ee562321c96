stet 55 sha384:26ddffcae810c9e652173bd82c143449b901fbec22662ef3d37be99e9c436ea6b13803723d2f2c6d0cbd96cded67af8a

// All that this program may access. If its code needs more, stet check says what to add.
limits src/main.stet
  may read args
  may edit $--out, $--state
  may listen on $--socket
  may connect to $--socket
  may run /proc/self/exe controller *, /proc/self/exe vehicle *, $--controller *, $--vehicle *
  only src/collector/, src/launch may use programs
  only src/simulator/ may use network except network.io

// The layers. A restricted folder only computes: it has no clock, no files and no randomness.
folder src/records restricted
folder src/checker restricted
folder src/chaos restricted
folder src/collector trusted
folder src/simulator trusted
