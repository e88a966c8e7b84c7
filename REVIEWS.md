# Reviews

## 2027-01-07, of 3abaf01 (after `--width`)
One bug was found, and it's in the looks. No dot, order, journey or name was wrong.

### What was tried
- 48,765 posters of 3,000 random railways, read back from the SVG and compared with a separately
  written model: lines, dots, notes, journeys and their ties, highlights, the list, the key, the
  width, overlaps and crossings. They had up to 30 stations and 16 services, with circles, one-way
  trains and trains that turn back, at every `--changes` and at widths from 400 to 10000. All agreed.
- In Chromium: Welsh, Ukrainian, Arabic and Vietnamese, emoji, marks of direction, and names that
  look like XML, `{station}`, a comment or a keyword.
- The edges and odd spellings of the options. A file that's cut short, doubled, piped or UTF-16, and
  a poster as the input. `--out` through links, onto the network file, and from four runs at once.
- 2,500 stations, a line of 1,000 stops, 1,000 services on one line, and a hub with 100 directions.
  No run took over 9 seconds.

### Bugs
**1. An Arabic or Cyrillic title isn't at the right margin, and can be in the middle of the header.**
Run this with `--station A --width 1200`. The poster needs only 1017, so it isn't scaled.

    phrase title القطارات المغادرة من هذه المحطة | Trains from here
    station A فاس | Fes
    station B مكناس | Meknes
    track A B
    service L محلي | Local
    stops A B

- Right: the title ends at or near the right margin, at 1152. The ticket and NOTES.md both say that
  the title is "at the right margin".
- Seen, in Chromium with DejaVu Sans and Liberation Sans: it runs from 419 to 679, so it's left of the
  poster's center, and the 521 to its right are empty. `Поїзди з цієї станції | Trains from here` ends
  300 from the edge. The sample's Welsh title ends 93 from it, which looks right.
- The ticket also says that a poster without `--width`, or already N wide, stays exactly as it is. So
  the right answer is clear only where there's room to spare, as here.

### For the owner to decide
1. **Should a poster that's scaled down say so, or be refused when it's too small to read?** This is
   the open question in NOTES.md, and it arises at ordinary widths too. M50 of test/large.sh's railway
   is at 38% for `--width 1200`, so its notes are under 5 units high. The run says nothing.
2. **Should an Arabic or Cyrillic poster be scaled down when its words would fit?** The room for them
   is more than twice what they take. In the file above, name A
   `الدار البيضاء المسافرين | Casa-Voyageurs`. At `--width 1200` it "needs" 1931 and is drawn at 62%,
   though two thirds of its header is empty. Its neighbor's is at full size.
3. **Should two services' codes be allowed to look the same?** `X` and `X` with U+200B after it are
   accepted as two, and so are the two Unicode spellings of `é`. Only color tells their badges apart.
4. **Should a file with no services still be accepted?** The sample, cut off at the end of line 39,
   exits with 0 and replaces all 21 posters with "No trains leave from here". The owner has allowed
   such a file, but it may be a broken export. A closed station's old poster also stays in the folder
   with no warning, as NOTES.md says.
5. **Should there be more room between a station's two names?** README.md names this gap. With
   `gypsy jpg ỵ ặ ệ | ỄỄỄ ẪẪ ỔỔ`, the accents reach the tails of the name above. Both can be read.

## 2027-01-07, of 30b90d0 (the same code, where the review above didn't look)
One small bug was found, in reading the file. No dot, order or journey was wrong. The title's bug and
the five questions above are still open.

### What was tried
- 4,500 posters of random railways, against builds from before `--changes` (c0ba0ad) and before
  `--width` (1cb3ff0), and against `--width` at the poster's own width. All were the same to the byte.
- 2,000 railways written a second way: stations and tracks shuffled, tracks doubled, reversed and put
  last, a line for each stop, tabs, a byte-order mark and CR LF. No poster changed. The trunk was the
  right way at all 827 of their forks.
- 20,000 damaged copies of the sample. Each gave well-formed XML, or exit 1 with a line's number.
- All 1,111,994 characters that a name may hold came back whole through an XML parser. In Chromium,
  8,392 characters and emoji from every installed font were measured in a badge, eight in a row. Only
  keycaps, 𝓶 and the marks from U+20D2 to U+20F0 ran over, and no real code would have such a row.
- A Latin-1 file, a full or closed output, a folder or a link in a poster's place, the network file
  as `/dev/stdin`, an empty `--out`, and a run that's killed. Each failed cleanly, and lost nothing.
- A mesh, and a hub with bypasses, each of 2,500 stations and 300 services with `--changes 3` and 50
  destinations, and a railway with 290,000 "Direct train" notes. The slowest took 14 seconds.

### Bugs
**1. A no-break space or a full-width space isn't taken as a space, so a good file is refused or a
service's code is misread.** U+00A0 comes with text that's pasted from a web page or an email, and
U+3000 is what a Japanese keyboard's space bar types. Make one of these changes to
examples/valleys.txt, with either character, and run it with `--station MEL`.

| Change | What the program did |
|-|-|
| Put it in place of the space in `service L Trên` | Exits with 0. Every badge says "L Trên", and the key has "Lleol y Cwm" for the name. |
| Indent the `stops` lines with it | Exits with 1: `line 41: a line can't begin with '  stops'`. |
| Put it on line 2, which is blank | Exits with 1: `line 2: a line can't begin with ' '`. |

- Right: the sample's own poster. README.md says that "indentation and blank lines don't matter", and
  the program already drops both characters from around a name. The first change could fairly be
  refused instead, but it shouldn't move a word of the name onto the badge with no warning.

### For the owner to decide
1. **Should a service's stops be allowed to run on after a comment or a blank line?** Put # before
   the sample's `service P` line alone, to withdraw that service. Its `stops` line then goes to L, and
   Whitemill's poster has L stopping at the airport. The run exits with 0.
2. **Should the palette avoid a color that's already on the poster?** NOTES.md says that it repeats.
   If only the 1st and 11th services leave a station, they run side by side in the same red. So do a
   first service with `color #1668b8` and a second with no color, in blue. Only the badges at their
   ends tell them apart.
3. **Should a comment after a name be refused?** `station MEL Melin Wen | Whitemill  # closes in May`
   prints the remark as part of the name. `{station}` in a phrase other than `change-at` is printed as
   it's written, too.
4. **Should two stations be allowed the same two names?** With two of `Casnewydd | Newport` on one
   strip, a note says "Change at Casnewydd", and only the highlight shows which.
