# Notes

## Open questions
- **Does background work spoil a save?** The spec doesn't say. Here "saved" is about the save that
  an app was asked for as it left the screen. A later turn neither undoes that save nor makes up
  for a missed one, so an app has to keep its own background progress.
- **Does an app save when an overlay opens over it?** Here it doesn't. It loses the focus, but it's
  still on the screen and keeps running.

## Rules that must always hold
1. Two apps never hold the input focus at once, not even in the middle of a switch.
2. An app that missed its save deadline is never shown as saved, whatever it says afterward, until
   it has been back on the screen and has made a new save in time.
3. The app that I'm using is never frozen under me, least of all by the answer to an old save.
4. Background time can't be banked. However long an app waited, and however little of its last turn
   it used, it gets one turn of the usual length, and then has to rest again.
5. An app that has left the screen can't keep running by ignoring the daemon.
6. Every transition is in the timeline, including those that I cut short by switching again.
