# Notes

## Open questions about the spec
None.

## Rules that must always hold
1. If a line has a dot at my station, that train stops there. If it stops there, it has a dot.
2. Reading down a line, I meet the stations in the order that the train does, and none from before
   I got on.
3. I'm never given a journey if one with fewer changes, or a direct train, would take me there.
4. A suggested journey works: each train calls where I board it, and later where I leave it.
5. Both names of every station are printed whole, with nothing over them and nothing off the edge.
6. Every station on a strip, other than the one I'm at, has either a dot beside it or a note, and
   never both.
7. A "Direct train" note shows just the services that take me there without a change.
8. With `--changes N`, every other destination that I can reach with at most N changes is on my
   poster: on the strip or once in the list, never both.
9. With `--width N`, every poster that I get is exactly N wide.
10. The width never changes which stations, trains and journeys a poster shows.
11. The stops under a withdrawn service never reach a poster.
12. The palette never gives a service the color of one that shares a stop with it, while it has a
    color to spare.

## Other rules
- One poster shows every direction. What's "behind" is the part of each train's trip before it calls
  here.
- Only the lines that trains from here run on are drawn, even if one change would reach another.
- A train takes the way past the fewest stations, and a tie is refused.
- A station that some train from here stops at gets no change, however slow that train is.
- Where such a station is printed with no dot beside it, its names are set as a skipped station's.
  Its note has the badge of each service that goes there directly, once each and in the file's
  order, and then "Direct train". There's no arrow and no highlight.
- The poster's own station never gets a note, and stays in bold where a train runs back through it.
- A journey has up to N changes with `--changes N`, and one without it. A skipped station that needs
  more, or can't be reached, says "No direct train".
- The best journey has the fewest changes, then travels past the fewest stations, and then makes the
  fewest stops. A change may be beyond the destination.
- A tie is settled from the last train back. That train is the first in the file's order, with a
  service's listed direction before its reverse. On it, the journey that gets off earliest in its
  trip wins, and then the one that gets on earliest. The way to that change is the best journey
  there, by the same rules.
- A journey's note has its badges in a row, with arrows between. To their right is the `change-at`
  phrase for each change, one below another.
- The first change of every printed journey is highlighted on the strip, and later changes aren't.
  The key names just the services whose badges are printed.
- With `--changes`, the list between the strip and the key has each destination that can be reached,
  other than this station and those printed on the strip. Each is set as a skipped station is. An
  empty list has no heading, and takes no room.
- The list has as many columns as fit the poster, all as wide as its widest entry, and is read
  downward. The entries are shared out evenly, and the columns on the left take any that are over.
  A poster needs more width for its list only if one entry or the heading does.
- Each line of the title, or of the words that no trains leave, ends at the right margin, in any script
  and font, with or without `--width`.
- With `--width N`, a poster that needs less than N keeps the size of all that's on it. The header and
  the key's panel reach from edge to edge, and the strip is at the left. The list and the key take as
  many columns as fit, and the rest is blank.
- A poster that needs N or more is laid out as it is without `--width`. It's then scaled as a whole to
  be N wide, and its height is rounded up to a whole number. The run succeeds, and says nothing of it.
  There's no least size, since its size in print is the printer's choice.
- `destinations` lines choose the list's stations and their order. They don't limit the strip's
  notes, or where a passenger may change. A mistake in one is refused even without `--changes`.
- The trunk is the way that the most trains take, and then the longest. Each direction out of the
  station hangs from the header separately.
- Routes that part don't join again, so a station that's reached in two ways is on both branches.
- A train that comes back to call here again is drawn as far as its last stop before that. So a
  circle's poster leaves out any station that's run through between that stop and here.
- A line is left out if another of its service passes the same stations and makes the same stops all
  the way to its end, whichever train comes first. Of two that are the same, one is drawn.
- Both names are printed even if they're the same. A name can't be blank or all invisible characters,
  or hold a | or a control character.
- A service's code can't be all invisible characters either, or hold a control character. The
  invisible characters are those that Unicode calls default ignorable. A code is printed with them.
- A name or a phrase is set in the direction of its first letter, and a name inside a phrase keeps
  its own. To set one from right to left though it begins with a Latin word, put U+200F first.
- A line of the file may end in LF, CR LF or CR.
- A file with no stations is refused, even with `--station`, and no folder is made. A mistake on a
  line is reported first. A file with no services is accepted.
- A station that no train leaves still gets a poster, which says so.
- For the palette, two services share a stop only if both call there, and two colors are the same in
  either case of letters. A color that's only close to one of the palette's doesn't count as it.
- A service's code is white, or dark where white would have a contrast of less than 3 to 1.
- A color that's too pale for the paper, with a contrast of less than 2 to 1, is kept, and its line,
  dots and badges get a thin dark edge.
- `--out` makes its folder and replaces posters of the same name, but never the network file. It
  leaves other files alone, such as the poster of a station that has closed.
