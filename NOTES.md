# Notes

## Open questions about the spec
None.

## Rules that must always hold
1. If a line has a dot at my station, that train stops there. If it stops there, it has a dot.
2. Reading down a line, I meet the stations in the order that the train does, and none from before
   I got on.
3. I'm never told to change if a direct train would take me there.
4. A suggested change works: the first train takes me from here to the change, and the second calls
   there and then at my destination.
5. Both names of every station are printed whole, with nothing over them and nothing off the edge.
6. Every station on a strip, other than the one I'm at, has either a dot beside it or a note, and
   never both.
7. A "Direct train" note shows just the services that take me there without a change.

## Other rules
- One poster shows every direction. What's "behind" is the part of each train's trip before it calls
  here.
- Only the lines that trains from here run on are drawn, even if one change would reach another.
- A train takes the way past the fewest stations, and a tie is refused.
- A station that some train from here stops at gets no change, however slow that train is.
- Where such a station is printed with no dot beside it, its names are set as a skipped station's.
  Its note has the badge of each service that goes there directly, once each and in the file's
  order, and then "Direct train". There's no arrow and no highlight.
- The poster's own station never gets a note, and stays in bold where a train runs back through it.
- Only journeys with one change are suggested. A skipped station that needs more, or can't be
  reached, says "No direct train".
- The best change is the one that travels past the fewest stations, then the one with the fewest
  stops, and then the first found in the file's order, going by the second train before the first.
  It may be beyond the destination.
- The trunk is the way that the most trains take, and then the longest. Each direction out of the
  station hangs from the header separately.
- Routes that part don't join again, so a station that's reached in two ways is on both branches.
- A train that comes back to call here again is drawn as far as its last stop before that. So a
  circle's poster leaves out any station that's run through between that stop and here.
- A line is left out if another of its service passes the same stations and makes the same stops all
  the way to its end, whichever train comes first. Of two that are the same, one is drawn.
- Both names are printed even if they're the same. A name can't be blank or all invisible characters,
  or hold a | or a control character.
- A service's code can't be all invisible characters either, or hold a control character.
- A name or a phrase is set in the direction of its first letter, and a name inside a phrase keeps
  its own. To set one from right to left though it begins with a Latin word, put U+200F first.
- A line of the file may end in LF, CR LF or CR.
- A file with no stations is refused, even with `--station`, and no folder is made. A mistake on a
  line is reported first. A file with no services is accepted.
- A station that no train leaves still gets a poster, which says so.
- The palette has ten colors, which are given out in the file's order and then repeat.
- A service's code is white, or dark where white would have a contrast of less than 3 to 1.
- A color that's too pale for the paper, with a contrast of less than 2 to 1, is kept, and its line,
  dots and badges get a thin dark edge.
- `--out` makes its folder and replaces posters of the same name, but never the network file. It
  leaves other files alone, such as the poster of a station that has closed.
