# Reviews

## 2027-01-07, of 187d488
Tried on the built program, with real processes: the ticket's six cases; odd limits, times, names
and socket lines; floods of output, and output that resembles a report; linked and replaced apps;
signals to the daemon's whole group; running out of open files; 2,000 apps; stalled loads; and
22,000 random commands from six clients at once, whose timeline broke no rule about the focus,
eviction or the limit. Another user's commands and a process that can't be killed weren't tried.

### Bugs, worst first
To stall a load, hold a write lease on the app's file, as `loading` in test/processes.py does. A
lease lasts 45 s. One on the app's interpreter as well keeps the load stalled for longer.

**1. After a load is given up, every command takes seconds, and saves made in time count as missed.**
- Input: the example apps, the default times, and a stalled app `big`. `launch game`, then
  `launch big`. When that's given up after 31 s, and with the file still stalled, `home`.
- Right: game answers in half a second, and is `frozen/saved`. NOTES.md only has commands wait until
  the load has "been given up on", and README.md allowed a hold-up of "a few seconds".
- Seen: game printed that it had saved, but became `frozen/unsaved`, with `missed the deadline for
  save 1` and `ignored a late answer to save 1`. Each `status`, `input`, `home` or `launch` took 2 to
  6 s, and in another run a turn of 1 s lasted 2 s. It went on for as long as the file was stalled:
  a save still failed in this way 40 s after the load was given up. The load's processes were left
  behind for that time too. Once the file was released, the same save counted.

**2. A launch that's given up gets no reply.**
- Input: `launch big` on the socket, with its file stalled for 40 s.
- Right: a last line of `error: REASON`, as README.md says, and exit code 1 from the command line.
  The same failure after a wait for room does get its reason, in the timeline.
- Seen: after 31 s the connection closed with nothing sent, and the timeline had no line for it. The
  command line exited 3 with `no answer from the daemon`.

**3. An app that has exited can keep the focus and its room.** This takes an unusual app.
- Input: `--max-apps 1`, and an app `quit` that runs `exec <&-; sleep 0.5`. `launch quit`, and at once
  open /proc/PID/fd/1 for writing from outside the app, as a server that it handed its output to
  would hold it. `input A`, wait 15 s, then `status`, `launch quit` and `launch game`.
- Right: quit is `closed`, which README.md defines as not running, and both launches work. It is
  closed if it leaves its input open.
- Seen: its process was gone, but `status` showed it as `foreground` with that process ID.
  `launch quit` replied `ok` and started nothing. For `launch game` it was asked to save and became
  `frozen/unsaved`, and the launch was given up. It was only closed once its output was.

### For the owner to decide
Each was seen, and follows from what README.md or NOTES.md allows.
- **A command that got no answer may still be carried out.** `kill game`, sent during a stalled load,
  exited 3 after 30 s. About 5 s later it ended game, unsaved.
- **Eviction loses what an app did in its turns.** `limit 1` evicted store during a download, and its
  next process began again at part 1. Rule 7 says that eviction never costs progress.
- **A large eviction can cost another app its save.** With 2,000 apps open, an app that answers after
  1.9 s was `frozen/unsaved` when `limit 1` came at 1.8 s. Its deadline was the same, as rule 11 says,
  but its answer was read late.
- **A lower limit can evict more than turns out to be needed.** `launch menu`, `launch game`,
  `close game`, `limit 1` evicts menu, and half a second later no app is open.
- **An app that's shown as frozen may be running.** A script that runs its real program under plain
  `timeout` was `frozen/saved`, and that program wasn't stopped. An app that sets a timer to send
  itself SIGCONT used a whole core while `frozen/unsaved`, with nothing else's help (rule 5).
- **An app that reads the daemon's terminal is ended** with no chance to save, even in the foreground.
- **An app is evicted for a waiting one whose file has been removed,** and then neither is open.
- The open question stands: `launch game`, `launch menu`, `limit 1` is refused, and works 0.7 s later.

## 2027-01-07, a second review, of 26ce46b
The code is the same, so the bugs above are still open. Tried on the built program, with real
processes: apps that are slow to die, held by gdb, traced, as large as 12 GB or with 3,000 helpers;
apps that close their streams, signal their own group, send commands or run a second daemon; two
daemons started at once, and restarts while busy; odd paths for the socket and the apps; 500 clients,
and clients that don't wait for a reply; 1,000 apps taking turns; 2,000 launches among turns of 1 ms;
reports split after long lines; and a full or closed log. Another user's commands weren't tried.

### Bugs, worst first
**4. An ended app that's slow to die is taken for gone after 1 s, so the limit is broken.**
- Input: `--max-apps 2`, the example menu, and two apps that answer their saves. `big` takes a file
  lock (`flock`, exiting if it's held), fills 1 GB and sets its own niceness to 19. `busy` runs a busy
  loop for each core. `launch big`, wait until it has done all that, and `launch busy`. A second
  later, one of: `limit 1`; `overlay menu`; or `close big` and then `overlay big`.
- Right: the reply or the new app waits until big's process is gone, which took 2.3 to 3.7 s. Rule 8
  and README.md only excuse a process that can't be killed, and only "after about 10 s". NOTES.md has
  a launch wait for its name in the same way.
- Seen, in three runs out of three for each: `ok` after 1.0 s, with big's process still there and
  holding 500 to 750 MB. So two apps had processes at a limit of 1, or three at a limit of 2. The new
  big found the old one's lock held, and exited with code 1. The only warning was a line in the
  daemon's log that names no app. A process held by gdb was also taken for gone after 1 s. At normal
  priority, even an app of 12 GB was gone in time.

**5. Killing the daemon by way of `pidof` leaves its apps' helpers running.** This is minor.
- Input: an app `wrap` that runs `sleep 40 & wait`, as a script that starts the real game would.
  `launch wrap`, then `kill -9` the process IDs that `pidof` gives for the program's full path, in
  that order. There are two, of which the daemon's is the second.
- Right: the sleep ends. NOTES.md says "If the daemon is killed, its apps are killed too", and
  nothing tells the user that other processes run the daemon's file.
- Seen: the script ended, but the sleep was still there 3 s later, and had to be killed by hand.
  SIGTERM, SIGINT or SIGHUP to the same two processes left nothing behind.

### For the owner to decide
- **Ctrl-C on `serve 2>&1 | tee log` can lose the last save.** Apps share the daemon's standard error.
  With SIGINT sent to both the daemon and tee, an app that logs a line before it saves never saved.
  The daemon exited 0, and nothing was logged. With tee left running, the app saved.
- **One app's errors can cost another its save.** With the daemon's standard error on a pipe that
  nobody was reading, as under a pager, one app filled it. Game then became `frozen/unsaved`.
- **A command sent after a signal to stop can still be carried out.** During a stalled load, SIGTERM
  and then `limit 3`, on a connection opened before the load, got `ok`. On a new one it was refused.
