# strips

Draws a "trains from here" poster for each station of a railway, as an SVG. Every train that leaves
the station is a line, with a dot wherever it stops. The lines run side by side down a trunk and turn
off into branches. Each station has both of its names. One with no dot beside it says which trains
get there directly, or else where to change.

    stet build
    tmp/main examples/valleys.txt --out tmp/posters          # saves CODE.svg for every station
    tmp/main examples/valleys.txt --station CAN > tmp/CAN.svg  # prints one
    tmp/main examples/valleys.txt --changes 2 --out tmp/posters
    tmp/main examples/valleys.txt --changes 2 --width 1600 --out tmp/posters  # all 1600 wide

With `--changes N`, where N is 1, 2 or 3, a journey may have up to N changes. The poster then also
lists, below the strip, the other stations that can be reached, each with its best journey. Without
it there's no list, and a journey has at most one change.

With `--width N`, where N is a whole number from 400 to 10000, every poster is N wide, in the SVG's
own units, and as tall as it needs to be. The list and the key take as many columns as fit, and spare
room is left blank. A poster that needs more than N keeps its layout and is scaled down whole, with
its height rounded up to a whole number. Nothing is lost, but its print is smaller. There's no warning
and no least size, since its size in print is the printer's choice. To keep all the print at one size,
choose an N that's at least the width of the widest poster without `--width`. For the sample with
`--changes 2`, that's 1444.

`--out` makes its folder and replaces posters of the same name, but never the network file. It leaves
other files alone, such as the poster of a station that has closed.

It exits with 1 for a mistake in the network file, and names the line. A file with no other mistake
is refused in the same way if it has no stations, and no folder is made, but it needn't have any
services. It exits with 2 for a wrong command line or a file that can't be read, and with 3 if it
can't write a poster.

## The network file

It's UTF-8 text. Indentation and blank lines don't matter, and a line that begins with # is a comment.
Each of Unicode's space separators, such as a no-break or a full-width space, counts as an ordinary
space. Inside a name or a phrase's words, it's kept as it's written.

    station CAN Abermôr Canolog | Seamouth Central
    station PON Pontarian | Silverbridge
    station MEL Melin Wen | Whitemill
    station BLA Blaen-y-cwm | Valley Head
    track CAN PON MEL BLA

    service X Cyflym | Express
      stops CAN PON BLA
    service L Lleol | Local
      color #1668b8
      stops PON MEL BLA

    phrase change-at Newid: {station} | Change at {station}

| Line | Meaning |
|-|-|
| `station CODE NAME \| NAME` | A station, before any line that uses it. Its code has ASCII letters, digits, - and _, in any case. |
| `track CODE CODE …` | Joins each station to the next, in both directions. |
| `service CODE NAME \| NAME` | A service, which the next four kinds of line describe. Its code is printed on its line, so a short one looks best. |
| `stops CODE CODE …` | Its stops in order, on as many lines as you like. Between two, it takes the way past the fewest stations. To send it another way, or to settle a tie, add a station that it runs through, as `(CODE)`. |
| `color #rrggbb` | Its color, in place of one from the palette. A second `color` line is refused, even if it's the same. |
| `one-way` | It runs only in the listed direction. Otherwise it runs both ways. |
| `circular` | It ends where it begins, and passengers can stay on past there. |
| `destinations CODE CODE …` | The stations that `--changes` may list, in order, on as many lines as you like. None can be repeated, even without `--changes`. With no such line, every station is a destination, in the file's order. They don't limit the strip's notes, or where a passenger may change. |
| `phrase KEY WORDS \| WORDS` | Translates the poster's own words, which are otherwise English. The keys are `title`, `no-trains`, `stops`, `passes`, `change-here`, `change-at`, `no-direct`, `direct` and `other-stations`. |

No two services can have the same code. Codes are the same if they match once invisible characters
are dropped and accents are spelled one way, and the later one is refused. `X` and `x` still differ.
So do look-alike letters of different scripts, such as a Latin X and a Cyrillic Х, though their badges
read alike.

The palette has ten colors. Services with no `color` take theirs in the file's order: the first is
offered the first color, the second the second, and the eleventh the first again. If a service that
shares a stop with it has that color, by coming earlier or by a `color` line anywhere in the file, it
takes the next one round the palette that no such service has. If all ten are taken, it keeps the one
that it was offered, so two lines can then look alike, until you give one a `color`. A `color` line is
always obeyed, and a service has one color on all posters.

To withdraw a service, put # before its `service` line and before each line that describes it. A
comment is taken for a withdrawn service if its first word, after any # signs and spaces, is
`service`, and it holds a |. From there to the next real `service` line, a `stops`, `color`, `one-way`
or `circular` line is refused. A `service` line that's deleted can't be noticed, so the lines that
were under it go to the service above.

## What's proved, and what's tested

A *badge* is a service's code on its color. A *note* goes under the names of a station that has no
dot, and says how to get there.

The proofs are about what a poster should say. They start once the file has been read, and all but
the last end before anything is placed or drawn. So that the SVG really shows these things, at any
width, is only tested. Nor do the proofs rule out a crash, or a good file being refused.

Proved, for every railway:
- **Routes.** Filling in the stations between a service's stops adds no stop, loses none and keeps
  their order. The route keeps to the tracks, and goes by every `(CODE)` that's listed.
- **Trains.** They follow their service's route in order, and passengers can stay on around a circle.
  Every service runs forward, and backward too unless it's one-way.
- **Lines.** Each starts where its train stops at this station. It passes that train's next stations
  in order, as far as its last stop before it ends or calls here again. It has a dot just where the
  train stops, and its own service's badge. No line only repeats another of its service, or the start
  of one.
- **Nothing is left out.** A service has a dot at every other station that it takes a traveler to
  from here, and at no others. Lines that have come the same way share their stations, and every
  station on the strip is on a line.
- **Stations.** Each has both of its own names. It has either a dot or a note, and never both, except
  that this station never has a note.
- **Direct trains.** If a train goes to a station directly, its note is "Direct train", and never a
  change. No other station has that note. It has the badges of just the services that go there, once
  each and in the file's order, and each of those has a dot at that station elsewhere on the strip.
- **Journeys.** A suggested journey works: each train calls where it's boarded, and later where it's
  left. It has no more changes than allowed. It's also the best, by fewest changes, then fewest
  stations passed, and then fewest stops. "No direct train" is only said when no journey with the
  allowed changes works.
- **First changes.** A journey's first train has a dot on the strip at its first change. Those
  stations, and no others, are chosen to be highlighted.
- **The list.** With `--changes N`, it has just the destinations that at most N changes reach, other
  than this station and those on the strip, once each and in order. Each has its own names and a
  journey with a change. Without `--changes`, it's empty.
- **The key** has the badge and names of every service that's on a line or in a note. That it has no
  stray or repeated entry is only tested.
- **Colors.** Given each service's stops and `color` line, the colors are chosen by the rule above. A
  `color` line is obeyed. The palette gives a service the color of an earlier one that shares a stop
  with it, or of one there with a `color` line, only if the services at its stops have all ten. Every
  badge has its service's one color. Passing the file's stops and `color` lines to that choice, and
  its colors back to the services, is only tested, on railways of up to 25 services.
- **Width.** With `--width N`, the last step of drawing is told to make the poster N wide, and never
  to enlarge it. Every entry in the list is given a position, if the widest fits. That the poster
  comes out N wide, and is scaled down only when it needs more, is only tested.

Checked at run time: a color is #rrggbb, a route has at least two stations, a circular one ends where
it begins, and the list's widest entry fits the poster.

Only tested:
- Reading the file and the command line, and what's refused in them. That includes withdrawn
  services, Unicode's spaces and codes that read alike.
- That the way between two stops is the shortest, and is refused only for a tie or a missing track.
- Which of two equally good journeys is chosen.
- The wording of the title, the notes and the key's symbols, and putting a station's names into the
  `change-at` phrase.
- The picture. The tests read generated posters back from their SVG, by what's drawn where, and
  compare the dots, the order, the colors, the names and which are bold, the direct trains, the best
  journeys, the list, the highlights and the key with a plain model. Those railways have seven
  stations and up to six services, with stations left for the program to find, and colors, phrases
  and destinations of their own. The tests also check that no text or dot is covered, that each
  text, line, dot and badge stands out whatever the service's color, that no lines cross, and that
  the list has as many columns as fit. Which way is the trunk has only a few examples.
- That the SVG itself is N wide with `--width N`, has the same strip and words as without it, and
  keeps its proportions if it's scaled down. Generated posters of any width get the picture's checks
  too, and Chromium measures some. The key's number of columns has only a few examples.
- That each line of the title ends at the right margin. Generated posters are checked for it, and
  Chromium measures some.
- That names fit. They're never cut or wrapped, but the room for them is a generous estimate, since
  the viewer picks the font. Tests in Chromium measure some awkward posters, and each character of
  Liberation Sans and DejaVu Sans that a service's code may hold. Other fonts, such as those for
  Chinese or the Indian scripts, aren't measured. Nor is height: a capital with two accents, such as
  Ễ, comes very close to the name above it.
- That Hebrew and Arabic come out in order, even with Latin words, digits and punctuation. That's
  tested in Chromium, and needs a viewer that follows Unicode's marks of direction.
- What `--out` saves, and that it never replaces the network file.

A railway of 2,500 stations and 300 services takes about two seconds, plus the disk's time. With
`--changes 3` and 50 destinations it takes about four, and the posters fill 330 MB. If every station
is a destination, each poster is about 4 MB, so a railway of that size should choose some.
