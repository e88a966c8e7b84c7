# strips

This command draws the "trains from here" posters that go beside a railway's ticket machines. It's
for the people who make a railway's signs. They describe the stations, tracks and services in one
text file, and get an SVG for each station. A passenger reads it to see which trains call where, and
where to change.

## A small example

Run this from the project's folder. It builds the command, writes a network file and saves the poster
for station A.

```sh
stet build
cat > tmp/railway.txt <<'END'
station A Aber | Rivermouth
station B Bryn | Hill
station C Cwm | Valley
station D Dôl | Meadow
station E Eglwys | Church
track A B C D
track B E
service X Cyflym | Express
  stops A B D
service R Cangen | Branch
  stops A E
service L Lleol | Local
  stops B C D
END
tmp/main tmp/railway.txt --station A > tmp/A.svg
```

Open tmp/A.svg in a browser to see this poster. The express runs through Cwm, so Cwm has no dot, and
its note says to change at Bryn for the local.

![The poster for Aber, with the lines of X and R parting at Bryn](src/command/expected/branch.svg)

## Running it

The main job is to save every station's poster, which `--out` does. These commands use the larger
sample in examples/valleys.txt.

```sh
tmp/main examples/valleys.txt --out tmp/posters             # saves CODE.svg for every station
tmp/main examples/valleys.txt --station CAN > tmp/CAN.svg   # prints one
tmp/main examples/valleys.txt --changes 2 --width 1600 --out tmp/posters
```

`--out` makes its folder and replaces posters of the same name, but never the network file. It leaves
other files alone, such as the poster of a station that has closed.

With `--changes N`, where N is 1, 2 or 3, a journey may have up to N changes. The poster then also
lists, below the strip, the other stations that can be reached, each with its best journey. Without
it there's no list, and a journey has at most one change.

With `--width N`, where N is a whole number from 400 to 10000, every poster is N wide, in the SVG's
own units, and as tall as it needs to be. The list and the key take as many columns as fit, and spare
room is left blank. A poster that needs more than N keeps its layout and is scaled down whole, with
its height rounded up to a whole number. Nothing is lost, but its print is smaller. There's no warning
and no least size, since its size in print is the printer's choice. To keep all the print at one size,
choose an N that's at least the width of the widest poster without `--width`. For the sample with
`--changes 2`, that's 1444.

The command exits with 1 for a mistake in the network file, and names the line. A file with no other
mistake is refused in the same way if it has no stations, and no folder is made, but it needn't have
any services. It exits with 2 for a wrong command line or a file that can't be read, and with 3 if it
can't write a poster.

A railway of 2,500 stations and 300 services takes about two seconds, plus the disk's time. With
`--changes 3` and 50 destinations it takes about four, and the posters fill 330 MB. If every station
is a destination, each poster is about 4 MB, so a railway of that size should choose some.

## The network file

The file is UTF-8 text. Indentation and blank lines don't matter, and a line that begins with # is a
comment. Each of Unicode's space separators, such as a no-break or a full-width space, counts as an
ordinary space. Inside a name or a phrase's words, it's kept as it's written.

| Line | Meaning |
|-|-|
| `station CODE NAME \| NAME` | A station, before any line that uses it. Its code has ASCII letters, digits, - and _, in any case. |
| `track CODE CODE …` | Joins each station to the next, in both directions. |
| `service CODE NAME \| NAME` | A service, which the next four kinds of line describe. Its code is printed on its line, so a short one looks best. |
| `stops CODE CODE …` | Its stops in order, on as many lines as you like. Between two, it takes the way past the fewest stations. A tie is refused. To settle one, or to send it another way, add a station that it runs through, as `(CODE)`. |
| `color #rrggbb` | Its color, in place of one from the palette. A second `color` line is refused, even if it's the same. |
| `one-way` | It runs only in the listed direction. Otherwise it runs both ways. |
| `circular` | It ends where it begins, and passengers can stay on past there. |
| `destinations CODE CODE …` | The stations that `--changes` may list, in order, on as many lines as you like. None can be repeated, even without `--changes`. With no such line, every station is a destination, in the file's order. They don't limit the strip's notes, or where a passenger may change. |
| `phrase KEY WORDS \| WORDS` | Translates the poster's own words, which are otherwise English. The keys are `title`, `no-trains`, `stops`, `passes`, `change-here`, `change-at`, `no-direct`, `direct` and `other-stations`. A station's name goes in place of `{station}`, as in `phrase change-at Newid: {station} \| Change at {station}`. |

No two services can have the same code. Codes are the same if they match once invisible characters
are dropped and accents are spelled one way, and the later one is refused. `X` and `x` still differ.
So do look-alike letters of different scripts, such as a Latin X and a Cyrillic Х, though their badges
read alike.

The palette has ten colors. Services with no `color` take theirs in the file's order: the first is
offered the first color, the second the second, and the eleventh the first again. If a service that
shares a stop with it has that color, by coming earlier or by a `color` line anywhere in the file, it
takes the next one round the palette that no such service has. If all ten are taken, it keeps the one
that it was offered, so two lines can then look alike, until you give one a `color`. A `color` line is
always obeyed, and a service has one color on all posters.

To withdraw a service, put # before its `service` line and before each line that describes it. A
comment is taken for a withdrawn service if its first word, after any # signs and spaces, is
`service`, and it holds a |. From there to the next real `service` line, a `stops`, `color`, `one-way`
or `circular` line is refused. A `service` line that's deleted can't be noticed, so the lines that
were under it go to the service above.

## What a poster says

The *strip* is the diagram, where the lines run side by side down a trunk and turn off into branches.
A *badge* is a service's code on its color. A *note* goes under a station's names, and says how to get
there.

- **Lines.** A line starts where its train stops at this station, and has its service's badge. It
  passes that train's next stations in order, as far as its last stop before it ends or calls here
  again, with a dot just where the train stops. A service has a dot at every other station that it
  takes a traveler to from here. No line only repeats another of its service, or the start of one.
- **Stations.** Lines that have come the same way share their stations, and every station on the strip
  is on a line. Each has both of its own names. It has either a dot or a note, and never both, except
  that this station never has a note.
- **Direct trains.** A note is "Direct train" just if a train goes there directly. It has the badges
  of just those services, once each and in the file's order, and each of them has a dot at that
  station elsewhere on the strip.
- **Journeys.** Any other note has the best journey with no more changes than are allowed, or says
  "No direct train" if there's none. The best has the fewest changes, then passes the fewest stations,
  and then makes the fewest stops. Each train calls where it's boarded, and later where it's left.
- **Highlights.** A journey's first train has a dot on the strip at its first change. Those stations,
  and no others, are highlighted.
- **The list.** With `--changes N`, the list has just the destinations that at most N changes reach,
  other than this station and those on the strip. They're in order, once each, with their own names
  and a journey that has a change. Without `--changes`, it's empty.
- **The key.** The key has the badge and names of every service that's on a line or in a note.

## What's proved, and what's only tested

`stet prove` checks the proofs, and `stet test --scripts` runs the tests.

The rules under "What a poster says" are proved for every railway, from when the file has been read
until just before anything is placed or drawn. That the SVG really shows them is only tested. Nor do
the proofs rule out a crash, or a good file being refused. These topics are partly proved:

| Topic | Proved | Only tested |
|-|-|-|
| Routes | A route has its service's stops in order, and no others. It keeps to the tracks, and goes by every `(CODE)`. Trains follow it forward, backward unless they're one-way, and on around a circle. | The way between two stops is the shortest, and is refused only for a tie or a missing track. |
| Journeys | No journey is better than the one that's given. | A tie is settled as NOTES.md says. |
| The key | No service is missing. | No entry is stray or repeated. |
| Colors | Given the stops and `color` lines, the colors follow the rule above. The palette gives a service the color of one that shares a stop with it, and is earlier or has a `color` line, only if the services at its stops have all ten. Each badge has its service's one color. | The file's stops and `color` lines reach that choice, and its colors reach the services. This is tried with up to 25 services. |
| `--width N` | The last step of drawing is told to make the poster N wide, and never to enlarge it. Every entry in the list gets a position, if the widest fits. | The SVG is N wide, with the same strip and words. It's scaled down only if it needs more, and keeps its proportions. |

All the rest is only tested:
- **The command.** Tests cover reading the file and the options, what's refused in them, what `--out`
  saves, and that it never replaces the network file.
- **The picture.** Tests read generated posters of any width back from their SVG, and compare them and
  their wording with a plain model. Those railways have seven stations and up to six services. The
  tests also check that no text or dot is covered, that no lines cross, and that each text, line, dot
  and badge stands out in any color. The choice of trunk and the key's columns have only a few
  examples.
- **The text.** Names are never cut or wrapped, but the room for them is a generous estimate, since
  the viewer picks the font. Chromium measures some awkward posters, and each character of Liberation
  Sans and DejaVu Sans that a code may hold. It also checks that each line of a title ends at the
  right margin in any script, and that Hebrew and Arabic come out in order, which needs a viewer that
  follows Unicode's marks of direction. Other fonts, such as those for Chinese or the Indian scripts,
  aren't measured. Nor is height: a capital with two accents, such as Ễ, comes very close to the name
  above.

Four things are checked as the program runs: a color is #rrggbb, a route has at least two stations, a
circular one ends where it begins, and the list's widest entry fits the poster.
