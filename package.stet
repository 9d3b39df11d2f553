stet 55 sha384:26ddffcae810c9e652173bd82c143449b901fbec22662ef3d37be99e9c436ea6b13803723d2f2c6d0cbd96cded67af8a

// All that this program may access. If its code needs more, stet check says what to add.
limits src/main.stet
  // A limit can't name a folder of programs, so src/loader keeps to the apps folder itself.
  may run anything
  may read /proc/thread-self/children
  may listen on $--socket, ./switcher.sock
  may connect to $--socket, ./switcher.sock
  only src/loader may use exec.any_program
  only src/loader, src/processes, src/orphans may use programs except Exec.standard_stream
  only src/log may use Exec.standard_stream
