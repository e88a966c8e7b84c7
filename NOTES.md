# Notes

## Rules that must always hold
1. If a line has a dot at my station, that train stops there. If it stops there, it has a dot.
2. Reading down a line, I meet the stations in the order that the train does, and none from before
   I got on.
3. I'm never given a journey if one with fewer changes, or a direct train, would take me there.
4. A suggested journey works: each train calls where I board it, and later where I leave it.
5. Both names of every station are printed whole, with nothing over them and nothing off the edge.
6. Every station on a strip, other than the one I'm at, has either a dot beside it or a note, and
   never both.
7. A "Direct train" note shows just the services that take me there without a change.
8. With `--changes N`, every other destination that I can reach with at most N changes is on my
   poster: on the strip or once in the list, never both.
9. With `--width N`, every poster that I get is exactly N wide.
10. The width never changes which stations, trains and journeys a poster shows.
11. The stops under a withdrawn service never reach a poster.
12. The palette never gives a service the color of one that shares a stop with it, while it has a
    color to spare.

## Other rules
These are the rules that neither SPEC.md nor README.md gives.

### The strip
- One poster shows every direction, and each hangs from the header separately. What's "behind" is the
  part of each train's trip before it calls here.
- The trunk is the way that the most trains take, and then the longest. Routes that part don't join
  again, so a station that's reached in two ways is on both branches.
- A station's first name is bold if it has a dot, or is the poster's own station where a train runs
  back through it. Any other is set as a skipped station's, on the strip or in the list.
- A station that no train leaves still gets a poster, whose title says so.

### Notes and journeys
- A note has its badges in a row, and its words to their right. A journey with changes has arrows
  between the badges, and the `change-at` phrase for each change, one below another. Direct trains
  have no arrow and no highlight.
- A change may be beyond the destination.
- A tie between journeys is settled from the last train back. That train is the first in the file's
  order, with a service's listed direction before its reverse. On it, the journey that gets off
  earliest in its trip wins, and then the one that gets on earliest. The way to that change is the
  best journey there, by the same rules.

### The page
- The header and the key's panel reach from edge to edge, and the strip is at the left.
- The list is between the strip and the key. An empty one has no heading, and takes no room.
- The list's columns are all as wide as its widest entry, and are read downward. The entries are
  shared out evenly, and the columns on the left take any that are over. A poster needs more width
  for its list only if one entry or the heading does.

### Names and codes
- Both names are printed even if they're the same.
- A name or a service's code can't be blank or all invisible characters, or hold a control character,
  and a name can't hold a |. The invisible characters are those that Unicode calls default ignorable.
  A code is printed with them.
- A name or a phrase is set in the direction of its first letter, and a name inside a phrase keeps
  its own. To set one from right to left though it begins with a Latin word, put U+200F first.
- A line of the file may end in LF, CR LF or CR. Unicode's other line breaks, such as U+2028, don't
  end a line or part words, but they're trimmed from the ends of a name or a phrase's words.

### Colors
- For the palette, two services share a stop only if both call there, and two colors are the same in
  either case of letters. A color that's only close to one of the palette's doesn't count as it.
- A service's code is white, or dark where white would have a contrast of less than 3 to 1.
- A color that's too pale for the paper, with a contrast of less than 2 to 1, is kept, and its line,
  dots and badges get a thin dark edge.
