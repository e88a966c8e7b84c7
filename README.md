# strips

Draws a "trains from here" poster for each station of a railway, as an SVG. Every train that leaves
the station is a line, with a dot wherever it stops. The lines run side by side down a trunk and turn
off into branches. Each station has both of its names. One with no dot beside it says which trains
get there directly, or else where to change.

    stet build
    tmp/main examples/valleys.txt --out tmp/posters          # saves CODE.svg for every station
    tmp/main examples/valleys.txt --station CAN > tmp/CAN.svg  # prints one
    tmp/main examples/valleys.txt --changes 2 --out tmp/posters
    tmp/main examples/valleys.txt --changes 2 --width 1600 --out tmp/posters  # all 1600 wide

With `--changes N`, where N is 1, 2 or 3, a journey may have up to N changes. The poster then also
lists, below the strip, the other stations that can be reached, each with its best journey. Without
it there's no list, and a journey has at most one change.

With `--width N`, where N is a whole number from 400 to 10000, every poster is N wide, in the SVG's
own units, and as tall as it needs to be. The list and the key take as many columns as fit, and spare
room is left blank. A poster that needs more than N is scaled down whole, so nothing is lost, but its
print is smaller. To keep all the print at one size, choose an N that's at least the width of the
widest poster without `--width`. For the sample with `--changes 2`, that's 1444.

It exits with 1 for a mistake in the network file, and names the line, or for a file with no stations.
It exits with 2 for a wrong command line or a file that can't be read, and with 3 if it can't write a
poster.

## The network file

It's UTF-8 text. Indentation and blank lines don't matter, and a line that begins with # is a comment.

    station CAN Abermôr Canolog | Seamouth Central
    station PON Pontarian | Silverbridge
    station MEL Melin Wen | Whitemill
    station BLA Blaen-y-cwm | Valley Head
    track CAN PON MEL BLA

    service X Cyflym | Express
      stops CAN PON BLA
    service L Lleol | Local
      color #1668b8
      stops PON MEL BLA

    phrase change-at Newid: {station} | Change at {station}

| Line | Meaning |
|-|-|
| `station CODE NAME \| NAME` | A station, before any line that uses it. Its code has ASCII letters, digits, - and _, in any case. |
| `track CODE CODE …` | Joins each station to the next, in both directions. |
| `service CODE NAME \| NAME` | A service, which the next four kinds of line describe. Its code is printed on its line, so a short one looks best. |
| `stops CODE CODE …` | Its stops in order, on as many lines as you like. Between two, it takes the way past the fewest stations. To send it another way, or to settle a tie, add a station that it runs through, as `(CODE)`. |
| `color #rrggbb` | Its color, in place of one from the palette. A second `color` line is refused, even if it's the same. |
| `one-way` | It runs only in the listed direction. Otherwise it runs both ways. |
| `circular` | It ends where it begins, and passengers can stay on past there. |
| `destinations CODE CODE …` | The stations that `--changes` may list, in order, on as many lines as you like. None can be repeated. With no such line, every station is a destination, in the file's order. |
| `phrase KEY WORDS \| WORDS` | Translates the poster's own words, which are otherwise English. The keys are `title`, `no-trains`, `stops`, `passes`, `change-here`, `change-at`, `no-direct`, `direct` and `other-stations`. |

## What's proved, and what's tested

Proved, for every railway:
- **Routes.** Filling in a service's way adds no stop, loses none and keeps their order. It goes by
  every `(CODE)` that's listed, and a track joins each station on it to the next.
- **Trains.** They follow their service's route in order, and twice around a circle. Every service
  runs forward, and backward too unless it's one-way.
- **Lines.** Each starts where its train stops at this station, and goes down the tree through that
  train's next stations in order, as far as its last stop before it ends or calls here again. It has
  a dot just where the train stops, and its own service's code and color. No line just repeats
  another of its service, or the start of one.
- **Nothing is left out.** A service has a dot at another station just if it takes a traveler there
  from here. Lines that have come the same way are merged, and every station shown is on a line.
- **Labels.** Each has both names of its own station. It has either a dot beside it or a note, and
  never both, unless it's this station, which never has a note.
- **Direct trains.** A note is "Direct train" just when some train goes there directly, so it's never
  a change then. It has the badges of just the services that do, once each and in the file's order,
  and each of those has a line with a dot at that station.
- **Journeys.** Each badge's service goes from here, or from the change before it, to the next change
  that the note names, and the last goes to the destination. There are no more changes than allowed.
  No other journey has fewer, or as many and passes fewer stations, or ties on both and makes fewer
  stops. "No direct train" is only said when no journey with the allowed changes works.
- **First changes.** Each has a dot on a line of the first badge's service, and just those stations
  are chosen to be highlighted.
- **The list.** With `--changes N`, it has just the destinations that at most N changes reach, other
  than this station and those on the strip, once each and in order. Each has its own names and a
  journey with a change. Without `--changes`, it's empty.
- **The key** has just the services that are on a line or in a note, and pairs each one's badge with
  its names.

Those proofs start from the tracks, each service's list of stops and the destinations, once they've
been read. They end at the `Poster` value, which holds what the poster says, before any of it is
placed or drawn. They cover the calls that return, so they don't rule out a crash.

The `Poster` value is worked out without `--width`, so all of that holds at any width. Of the drawing,
two things are proved. The function that writes the SVG is given the width that was asked for, and a
page at least that wide, so it's never asked to enlarge one. And at any width that holds the list's
widest entry, every entry is given a position.

Checked at run time: a color is #rrggbb, a route has at least two stations, and a circular one ends
where it begins.

Only tested:
- Reading the file and the command line, and what's refused in them.
- That the way between two stops is the shortest, and is refused only for a tie or a missing track.
- Which of two equally good journeys is chosen.
- The wording of the title, the notes and the key's symbols, and putting a station's names into the
  `change-at` phrase.
- The picture. The tests read generated posters back from their SVG, by what's drawn where, and
  compare the dots, the order, the colors, the names and which are bold, the direct trains, the best
  journeys, the list, the highlights and the key with a plain model. Those railways have seven
  stations and up to six services, with stations left for the program to find, and colors, phrases
  and destinations of their own. The tests also check that no text or dot is covered, that each
  text, line, dot and badge stands out whatever the service's color, that no lines cross, and that
  the list has as many columns as fit. Which way is the trunk has only a few examples.
- That the SVG itself is N wide with `--width N`, has the same strip and words as without it, and
  keeps its proportions if it's scaled down. Generated posters of any width get the picture's checks
  too, and Chromium measures some. The key's number of columns has only a few examples.
- That names fit. They're never cut or wrapped, but the room for them is a generous estimate, since
  the viewer picks the font. Tests in Chromium measure some awkward posters, and each character of
  Liberation Sans and DejaVu Sans that a service's code may hold. Other fonts, such as those for
  Chinese or the Indian scripts, aren't measured. Nor is height: a capital with two accents, such as
  Ễ, comes very close to the name above it.
- That Hebrew and Arabic come out in order, even with Latin words, digits and punctuation. That's
  tested in Chromium, and needs a viewer that follows Unicode's marks of direction.
- What `--out` saves, and that it never replaces the network file.

A railway of 2,500 stations and 300 services takes about two seconds, plus the disk's time. With
`--changes 3` and 50 destinations it takes about four, and the posters fill 330 MB. If every station
is a destination, each poster is about 4 MB, so a railway of that size should choose some.
