# Switcher
Switcher is a Linux daemon that lets a console's system team try out app switching with ordinary
processes. When the player leaves an app, the daemon tells it to save, waits a bounded time, and
freezes its process group with SIGSTOP. Music and downloads earn brief turns in the background, and
a timeline shows each transition.

## Try it
Run `stet build`, which writes the program to tmp/main, and then run these commands from the
project's top folder. They start the daemon, switch among three of the example apps, and print the
timeline. Each program in the `--apps` folder is an app.

```sh
tmp/main serve --apps examples/apps &
sleep 1
tmp/main launch store
tmp/main launch game
tmp/main input A
tmp/main home          # The game takes half a second to save,
tmp/main launch game   # so this cuts its save short.
sleep 1
tmp/main launch hung
tmp/main home
sleep 3
tmp/main timeline
kill $!
```
Each line of the timeline has the seconds since the daemon started, the app, the transition and the
reason. These are five of its lines, though your times will differ a little:
```text
    1.012  game        foreground -> saving                  home, so save 1 is due in 2s
    1.014  game        saving -> foreground                  launch game, which cut save 1 short
    1.514  game        foreground                            ignored a late answer to save 1
    4.008  store       frozen/saved -> background/saved      earned a download turn of 500ms
    4.022  hung        saving -> frozen/unsaved              missed the deadline for save 1
```

## Commands
| Command | What it does |
|-|-|
| `serve --apps FOLDER` | Runs the daemon. It also takes `--save-time` (2s), `--music-turn` (1s), `--download-turn` (500ms), `--rest` (3s) and `--max-apps` (no limit) |
| `launch APP` | Brings an app to the foreground, starting it if necessary |
| `overlay APP` | Opens an app over the screen, in place of any other overlay |
| `dismiss` | Sends the overlay away |
| `home` | Sends everything on the screen away |
| `close APP` | Ends an app once it has saved |
| `kill APP` | Ends an app at once, whether or not it has saved |
| `input BUTTON` | Sends a word to the app that has the focus |
| `limit N`, `limit none` | Sets or lifts the limit on how many apps are open |
| `limit` | Prints `limit: N` or `limit: none` |
| `status`, `timeline` | Show each app's state and process ID, or the transitions |

The socket is ./switcher.sock, unless you pass `--socket PATH`. The exit code is 1 if a command is
refused or the daemon can't start, 2 for a wrong command line, and 3 if the daemon doesn't answer
within 30s, or about 65s for `launch` and `overlay`. After a 3, the command may still be carried out.
To use the socket directly, send one command as a line, and read to the end. The last line is `ok`
or `error: REASON`, however long that takes.

An app that hasn't loaded after about 30s is given up. Its launch is refused with `can't start the
app: it didn't load in time`, and the screen stays as it was. That load never starts it later.

## States
| State | The app is |
|-|-|
| `foreground`, `overlay` | on the screen, with the input focus |
| `covered` | running under an overlay |
| `saving` | off the screen, and running until it answers or its deadline comes |
| `frozen/saved` | stopped, and safely suspended |
| `frozen/unsaved` | stopped, having missed its deadline |
| `background/saved`, `background/unsaved` | having a turn, after which it's frozen as it was before |
| `closed` | not running |

An app with work earns one turn by staying frozen for the whole `--rest`. Waiting longer earns
nothing more, and the unused part of a turn is lost.

## Closing
An app is *safe* if it's `frozen/saved` or `background/saved`. `close` ends a safe app at once, and
refuses one that missed its save. Any other leaves the screen, and ends if it answers its save in
time. If it misses, the close is given up, and bringing it back first calls the close off.

Ending an app kills everything that it started, and a later launch starts a new process. The app
keeps its room and its name until its processes are gone, so a launch or a `limit N` that needs them
waits. After about 10s they're taken for gone, and the log names the app. The log's earlier line, that
`some processes in a child's tree didn't exit in time`, only means that they've taken a second.

## Making room
`--max-apps N` limits how many apps aren't closed. When `launch` or `overlay` names a closed app at
the limit, the first of these that applies is done:
1. If the name is no executable file in the folder, the command is refused.
2. If any app is safe, one is evicted. Apps without background work go first, then the one that left
   the screen longest ago, then the first name in ASCII order. The eviction stands even if the new
   app then fails to start.
3. If any app is saving, or the command sends one off the screen, the reply is `ok` and the new app
   waits. Departing apps leave now. The new app starts as soon as there's room or a safe app to
   evict, and is given up if there's neither and no app is left saving.
4. Otherwise the command is refused with `no room for APP`.

A waiting app is still closed, and `status` shows `waiting: APP` as its second line. A later
`launch`, `overlay` or `home` that isn't refused calls the wait off. So does a signal to stop, and so
does `dismiss` for a waiting overlay. The timeline shows each wait and each delayed close as it
begins, and whether it was done, called off, given up or failed to start.

## Changing the limit
From its reply onward, `limit N` is just like `--max-apps N`. If more than N apps are open, safe ones
are evicted in the order above until N are left. If too few are safe for that, the command is refused
and nothing changes: let the others save, or close or kill them, and try again. A limit that leaves
room starts a waiting app, but brings back none that was evicted.

The timeline shows each change as in `(limit)  3 -> 2`, and then each app that was `evicted to lower
the limit to 2`. The limit can't be set or lifted once the daemon has begun to stop.

## Writing an app
An app reads notices on its standard input and writes reports on its standard output, a line each.
Its other output is ignored, and its errors go to the daemon's log. examples/apps has five short ones.

| Notice | Meaning |
|-|-|
| `focus` | It has the focus, until the next `blur`, `save` or `turn` |
| `input BUTTON` | The player pressed a button |
| `blur` | An overlay covers it |
| `save N MS` | It has left the screen, and has MS milliseconds to answer |
| `turn KIND MS` | It may do its background work for MS milliseconds |

| Report | Meaning |
|-|-|
| `saved N` | Save N is complete |
| `work music`, `work download` | It wants turns from now on. Send this before `saved`, which freezes it |
| `work none` | It wants no more turns |

Only the app's process group is frozen, so keep its helpers in that group. `setsid`, `set -m` and
plain `timeout` take them out of it, and `timeout --foreground` doesn't.

## The log
The daemon's standard error has its own messages and each app's errors, in that app's order. An app
writes those to a pipe that the daemon empties, so it never waits for the log's reader or notices
that the reader has gone. What can't be delivered is dropped, with no mark in the log:
- whatever comes while the reader has gone, or the log's disk is full
- an app's new errors, while 8 MB of its earlier ones wait for the reader. That limit is lower if
  others are behind too, since they share 16 MB
- what's still waiting as the daemon exits, once the reader has taken nothing for 1s, or after 10s
- what's still waiting if the daemon is killed

## What's proved
The main promises are proved of the states that the daemon records, for any events at any times.
"Limits" says where real processes can differ from that record.
1. **At most one app has the input focus,** even in the middle of a switch.
2. **An app that misses its deadline is never recorded as saved.** Only an answer to its current save
   that's read before the deadline counts, and such an answer always does. A miss stays on record
   until the app is back on the screen or ends.
3. **A late answer can't freeze an app that has returned.** An app on the screen is never saving or
   frozen, and no answer, report of work or timer takes it off the screen.
4. **Background time can't be banked.** A turn only starts after a whole rest, and is set to last
   exactly one allowance.
5. **`close` and eviction only end an app that's off the screen and made its latest save in time.**
6. **No more apps are open than the limit allows,** even in the middle of a switch.

These finer rules are proved in the same way:
- A departing app has its whole save time unless it answers, ends or is brought back. A turn only
  ends early if the app gives up that work, ends or is brought back. Nothing extends either, and one
  that's overdue ends at the next check of the time.
- Every change of state is recorded, and no change is recorded that didn't happen.
- `kill` ends any app that's open. Ending an app sends no other off the screen.
- An app is only evicted for another at the limit, and it's the first safe one in the order under
  "Making room". A new limit evicts just as many as are over it, in that order, and leaves the rest as
  they were. It's only refused if too few are safe, and then changes nothing.
- A close or a wait that was called off or given up never takes effect later. A wait is given up at
  the first check of the time that finds no room, and no app safe or saving.

The daemon is also proved to follow that record:
- It uses the command line's times, and its limit until a `limit` command changes that. It only
  switches, closes, kills or evicts for a client's command, for the waiting app, or to go home after
  a signal to stop.
- It only acts on answers that it has read, and reads the clock afresh after that or after starting an
  app. It ends overdue saves and turns before it acts on a switch, a report or an exit, and it listens
  to the apps and checks their times between any two commands.
- Before it sleeps, it has carried out each change of state and added it to the timeline, once and in
  order. Each change of the limit adds one line too. The timeline only drops its oldest line, when
  it's full, and counts it.
- Unless an app has exited, its whole process group is sent SIGSTOP just when it's recorded as frozen,
  and SIGCONT when it's thawed. It's only labeled `frozen/saved` or `background/saved` if it's
  recorded as saved.
- An app only starts to load if the daemon counts fewer apps with processes than the limit, and
  `limit N` only succeeds once it counts at most N.
- A button press is only sent to the app that has the focus. An app's standard streams are pipes, and
  never the daemon's own.

## What's only tested
The proofs don't cover the operating system, or reading and writing text. The rest is tested against
a model, with simulated apps and time, and with real processes whose states are read from /proc.
- The options, their defaults, the commands and the apps' reports are read correctly. Every command
  and report is acted on, and each report is credited to the app that made it.
- The daemon wakes on time, and keeps time while an app loads, so each signal comes when it should.
- A name leads to the right process, and the kernel stops its group.
- A load that stalls is given up in time, is answered and leaves nothing behind.
- An app's exit is noticed whoever holds its streams, and an open app's processes aren't killed by
  mistake. An ended app's processes all die, are counted until then, and aren't heard from again.
- A name is an executable file before an app is evicted for it, and a waiting app starts as soon as it
  can.
- The log gets the apps' errors, and its reader holds nothing up.
- The socket, the notices, the rest of the timeline's and the status's text, and stopping the daemon
  work as described.

That the command line's times are at least 1ms, and any limit at least 1, is checked at run time.

## Limits
### Saves and turns
- Closing or evicting an app loses what it did in its turns since its save, unless it has stored that
  itself.
- An answer counts from when the daemon reads it, so one that an app wrote in time can still be late.
- While the daemon is busy, a turn or a save can overrun, and an answer can be read too late to
  count. That lasts as long as it takes to wake, to put one reply together, or to evict apps for a
  lower limit (about 0.25s for 2,000 of them).
- Two kinds of log can hold up the daemon, and so cost a save: a file on a stalled disk, and a
  terminal that's set to stop background jobs that write to it (`stty tostop`). "The log" says what
  any log can miss.

### Processes
- The daemon isn't a sandbox. A process isn't held frozen if it leaves its app's group, or if anything
  sends it SIGCONT, even its own timer.
- An app that reads the daemon's terminal is ended without a save.
- A load is stopped by killing it. If its file comes back at that very moment, the app may run for an
  instant. If a disk stalls so badly that a file can't even be looked up, the whole daemon waits.
- An app that exits is closed at once, unless it leaves a helper that's slow to die. Then it's closed
  just over 1s after its exit, since Stet's library keeps the exit code back for that long.
- An ended app's process stops counting toward the limit after about 10s, even if it's still there.
  Until then, if several apps are slow to die at once, one may be kept waiting for another's
  processes, and be named in the log for them.
- Each app is watched by another process that runs the daemon's program, and kills the app's helpers
  if the daemon dies. So `kill -9` of every process that `pidof` finds for the program leaves those
  helpers running. SIGTERM leaves nothing behind.

### Commands
- A command that exited with 3 may still be carried out later, once the daemon gets to it.
- A command that's sent during a load, on a connection opened before it, can be carried out although
  a signal to stop came first.

## The code
NOTES.md has the rules that must always hold, and the finer ones that this page leaves out.

| In src | What it has |
|-|-|
| app, roster, room, switcher | The rules for one app, for all of them, for whom to evict, and for the screen, closing, waiting and the limit. They do no input or output |
| daemon, commands, starting | The event loop, which joins the rules to everything else. They're three parts of one module |
| loader, processes, orphans | Starting an app's program, signaling its processes, and waiting for them to go |
| protocol, error_lines, log | An app's notices, reports and errors, and the daemon's log |
| timeline, status, shutdown | What the daemon tells its user about the apps |
| main, remote, clients, requests | The command line, the two sides of the socket, and the commands on it |

`stet prove` checks the claims. `stet test` runs the tests beside each module, the model in
src/model.tests, and the whole daemon with simulated apps in src/scenes. With `--scripts` it also
runs the scripts in test/, which use real processes and need ptrace. slow/big_app.py takes every
core, so it's run by hand, as its first lines say.
