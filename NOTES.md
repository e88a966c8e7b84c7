# Notes

## Open questions about the spec
- **Which way is "behind"?** A ticket machine serves every platform, so a strip shows the trains
  that leave in every direction. What's discarded is the part of each train's trip before it calls
  here.
- **Which destinations get a change?** The spec asks for "changes for skipped stops", so only
  stations that a train from here runs through get one. A line that no train from here runs on isn't
  drawn, even if one change would reach it.
- **Which way does a train go between two stops?** The spec gives only the tracks and the stops. The
  way past the fewest stations is taken. A tie is refused rather than guessed, and the file can name
  a station that the train passes.

## Rules that must always hold
1. If a line has a dot at my station, that train stops there. If it stops there, it has a dot.
2. Reading down a line, I meet the stations in the order that the train does, and none from before
   I got on.
3. I'm never told to change if a direct train would take me there.
4. A suggested change works: the first train takes me from here to the change, and the second calls
   there and then at my destination.
5. Both names of every station are printed whole, with nothing over them and nothing off the edge.

## Other rules
