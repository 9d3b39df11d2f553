# Notes

## Rules that must always hold
"Limits" in README.md says where the operating system can get in the way of these.
1. Two apps never hold the input focus at once, not even in the middle of a switch.
2. An app that missed its save deadline is never shown as saved, whatever it says or does afterward,
   until it has been back on the screen and has made a new save in time.
3. The app that the player is using is never frozen, least of all by the answer to an old save.
4. Background time can't be banked. However long an app waited, and however little of its last turn
   it used, it gets one turn of the usual length, and then has to rest again.
5. An app that has left the screen can't keep its process group running by ignoring the daemon.
6. Every transition is in the timeline, including those that the player cut short by switching again.
7. `close`, making room and lowering the limit only end an app that's off the screen and made its
   latest save in time. So they never lose what the player did on the screen. They do lose what the
   app did in its turns since that save, unless it has stored that itself.
8. An app that has ended, in any way, keeps its room and its name until its processes are gone or
   about 10s have passed, and no longer. Apart from processes that outlast those 10s, no more apps
   have processes than the limit allows, even in the middle of a switch. That holds from the start
   for `--max-apps N`, and from the reply `ok` for `limit N`.
9. An app that has exited is never left open or holding the focus, whoever holds its streams.
10. A close, a wait or a load that was called off or given up never takes effect later.
11. Changing the limit never evicts more apps than it has to, or moves another app's save deadline,
    turn or rest.
12. An app never loses its save or its life because of the daemon's log, or because another app failed
    to load.

## Other rules
### The screen
- An app isn't asked to save when an overlay opens over it.
- The app in front can't be opened as its own overlay. Launching the overlay's app brings it to the front.
- If an overlay exits, the app under it gets the focus. If that app exits, the overlay stays open.

### Saves and turns
- A report or an exit counts after any timer that's due when it's read, so an answer that's read
  exactly at the deadline is late.
- An app's saves go on being numbered from where its last process left off.
- Each app earns its turns by itself, even if it missed its save, so several may have one at once.
- An app has background work if its last report asked for turns, whether or not it's having one.
  Reporting another kind of work, or none, ends the current turn.

### Ending an app
- An app is `closed` as soon as it's ended, though its processes may take longer to go.
- When an app's main process exits, everything that it started is killed, even outside its group.
  An app that only closes its streams stays open.
- An app that can't be signaled is closed, and so is one that reads the daemon's terminal or changes
  its modes. The timeline only says that it "ended".
- A second `close` of an app that's still saving changes nothing. A kill or an exit during that save
  calls the close off, but a signal to stop doesn't.
- An app with a delayed close counts as open, so a lower limit may evict another while it saves.

### Waiting for room
- Launching an app that's already waiting calls that wait off, and begins another.
- `dismiss` is refused while a launch is waiting.
- Once a waiting app has room it's loading, so it's too late to call the wait off. Its file isn't
  checked again before an app is evicted for it.
- When a wait ends without its app starting, the apps that left the screen for it don't come back.

### Commands
- Commands are carried out one at a time. While an app loads, or `limit N` waits for processes to go,
  other commands and a signal to stop wait too, and not always in the order that they came. The
  screen doesn't change for the new app until it has loaded, and saves and turns keep their times.
- The time that a launch waits for an ended app's processes counts toward its 30s to load.
- The apps folder isn't looked at until a launch, so the daemon starts even if it's missing.
- An app's name has only ASCII letters, digits, `-`, `_` and `.`, and doesn't begin with a dot.
- An app with over 64 KB of unread notices, beyond what its pipe holds, is refused input. Of the
  notices that don't fit, it only gets the latest.
- The timeline is kept in memory. It has the latest 100,000 lines, and says how many it has dropped.
  A late answer appears once, and an answer to a save that was never asked for doesn't appear.
- Only the daemon's own user may send commands. A command has at most 4 KB, 64 clients are served at
  a time, and one that's idle for 30s before its command is whole is dropped. Waiting for a reply
  isn't being idle.

### Stopping the daemon
- At SIGTERM, SIGINT or SIGHUP the daemon goes home, refuses further switches and waits for the
  saves. Then it kills every app, and logs those that were unsaved, including any that exited during
  the wait.
- It doesn't wait to send replies as it exits, so a last command may get no answer. Nor does it wait
  more than about 1s for the apps that it has killed to be gone.
- If the daemon's own process is killed, its apps are killed too. "Limits" in README.md says how a
  wider `kill -9` leaves their helpers running.
