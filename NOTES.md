# Notes

## Rules that must always hold
1. Two apps never hold the input focus at once, not even in the middle of a switch.
2. An app that missed its save deadline is never shown as saved, whatever it says afterward, until
   it has been back on the screen and has made a new save in time.
3. The app that I'm using is never frozen under me, least of all by the answer to an old save.
4. Background time can't be banked. However long an app waited, and however little of its last turn
   it used, it gets one turn of the usual length, and then has to rest again.
5. An app that has left the screen can't keep its process group running by ignoring the daemon. This
   doesn't hold a process that has left that group, or one that something else sends SIGCONT.
6. Every transition is in the timeline, including those that I cut short by switching again.
7. Neither `close`, making room nor lowering the limit ever costs me progress: each only ends an app
   that's off the screen and made its latest save in time.
8. While the limit is N, no more than N apps ever have processes, even in the middle of a switch. That
   holds from the start for `--max-apps N`, and from the reply `ok` for `limit N`. The one exception
   is an ended app's process that's still there after about 10 s, which is taken for gone.
9. A close, a wait or a load that was called off or given up never takes effect later.
10. Changing the limit never evicts more apps than it has to.
11. When the limit changes, an app that stays open keeps its save deadline, its turn or its rest
    exactly as it was.
12. An app never loses its save or its life because of the daemon's log, or because another app failed
    to load.
13. An app that has ended, in any way, keeps its room and its name until its processes are gone, or
    about 10 s have passed.
14. An app that has exited is never left holding the focus or its room, whoever holds its streams. Only
    its own helpers can keep its room, as they die (rule 13).

## Other rules
- "Saved" is about the save that an app was asked for as it left the screen. A later turn neither
  undoes that save nor makes up for a missed one, so an app has to keep its own background progress.
- An app doesn't save when an overlay opens over it. It loses the focus, but it's still on the screen
  and keeps running.
- A helper that has left its app's process group isn't frozen, even while the app is `frozen/saved`.
- Commands are carried out one at a time, so no later move can cut a slow launch short.
- A report or an exit counts from when the daemon reads it, after any timer that's due by then. An
  answer that's read exactly at the deadline is late.
- An app that missed its save still earns turns.
- Each app earns its turns by itself, so several may be in the background at once.
- An app's first turn comes a whole rest after it's frozen, so music pauses when it leaves the screen.
- Reporting another kind of work, or none, ends the current turn.
- While an app loads, the screen stays as it was, and saves and turns keep their times. Other
  commands, and a signal to stop, wait until it has loaded or been given up on, after about 30 s.
- An app that's ended is `closed` at once. A launch that needs its room or its name waits until its
  processes are gone, which counts as part of its 30 s to load.
- If too few apps are safe, `limit N` is refused and evicts nothing. It doesn't wait for a save that's
  under way.
- The reply to `limit N` waits until at most N apps have processes. Other commands and a signal to
  stop wait with it, and saves and turns keep their times.
- An app with a delayed close counts as open, so a lower limit may evict another while it saves.
- Once a waiting app has room it's loading, so it's too late to call the wait off. Its file isn't
  checked again before an app is evicted for it.
- Launching an app that's already waiting calls that wait off, and begins another.
- `dismiss` is accepted for a waiting overlay, though none is open. For a waiting launch it's refused.
- When a wait ends without its app starting, the apps that left the screen for it don't come back.
- A second `close` of an app that's still saving changes nothing. A kill or an exit during that save
  calls the close off. A signal to stop doesn't.
- An app "has background work" if its last report asked for turns, whether or not it's having one.
- An app's saves go on being numbered from where its last process left off.
- The app in front can't be opened as its own overlay. Launching the overlay's app brings it to the front.
- If an overlay exits, the app under it gets the focus. If that app exits, the overlay stays open.
- An app that only closes its streams stays open.
- When an app's main process exits, everything that it started is killed, even outside its group.
- An app that can't be signaled is closed. So is one that reads the daemon's terminal or changes its
  modes. The timeline only says that it "ended".
- The apps folder isn't looked at until a launch, so the daemon starts even if it's missing.
- An app's name has only ASCII letters, digits, `-`, `_` and `.`, and doesn't begin with a dot.
- An app with over 64 KB of unread notices, beyond what its pipe holds, is refused input. Of the
  notices that don't fit, it only gets the latest.
- The timeline is kept in memory. It has the latest 100,000 lines, and says how many it has dropped.
  A late answer appears once, and an answer to a save that was never asked for doesn't appear.
- Only the daemon's own user may send commands. A command has at most 4 KB, 64 clients are served at
  a time, and one that's idle for 30 s before its command is whole is dropped. Waiting for a reply
  isn't being idle.
- At SIGTERM, SIGINT or SIGHUP the daemon goes home, refuses further switches and waits for the
  saves. Then it kills every app, and logs those that were unsaved, including any that exited during
  the wait. If the daemon is killed, its apps are killed too.
- The daemon doesn't wait to send replies as it exits, so a last command may get no answer. Nor does
  it wait more than about 1 s for the apps that it has killed to be gone.
