# Reviews

## 2027-01-07, of 3abaf01 (after `--width`)
One bug was found, and it's in the looks. No dot, order, journey or name was wrong.

### What was tried
- 48,765 posters of 3,000 random railways, read back from the SVG and compared with a separately
  written model: lines, dots, notes, journeys and their ties, highlights, the list, the key, the
  width, overlaps and crossings. They had up to 30 stations and 16 services, with circles, one-way
  trains and trains that turn back, at every `--changes` and at widths from 400 to 10000. All agreed.
- In Chromium: Welsh, Ukrainian, Arabic and Vietnamese, emoji, marks of direction, and names that
  look like XML, `{station}`, a comment or a keyword.
- The edges and odd spellings of the options. A file that's cut short, doubled, piped or UTF-16, and
  a poster as the input. `--out` through links, onto the network file, and from four runs at once.
- 2,500 stations, a line of 1,000 stops, 1,000 services on one line, and a hub with 100 directions.
  No run took over 9 seconds.

### Bugs
**1. An Arabic or Cyrillic title isn't at the right margin, and can be in the middle of the header.**
Run this with `--station A --width 1200`. The poster needs only 1017, so it isn't scaled.

    phrase title القطارات المغادرة من هذه المحطة | Trains from here
    station A فاس | Fes
    station B مكناس | Meknes
    track A B
    service L محلي | Local
    stops A B

- Right: the title ends at or near the right margin, at 1152. The ticket and NOTES.md both say that
  the title is "at the right margin".
- Seen, in Chromium with DejaVu Sans and Liberation Sans: it runs from 419 to 679, so it's left of the
  poster's center, and the 521 to its right are empty. `Поїзди з цієї станції | Trains from here` ends
  300 from the edge. The sample's Welsh title ends 93 from it, which looks right.
- The ticket also says that a poster without `--width`, or already N wide, stays exactly as it is. So
  the right answer is clear only where there's room to spare, as here.

### For the owner to decide
1. **Should a poster that's scaled down say so, or be refused when it's too small to read?** This is
   the open question in NOTES.md, and it arises at ordinary widths too. M50 of test/large.sh's railway
   is at 38% for `--width 1200`, so its notes are under 5 units high. The run says nothing.
2. **Should an Arabic or Cyrillic poster be scaled down when its words would fit?** The room for them
   is more than twice what they take. In the file above, name A
   `الدار البيضاء المسافرين | Casa-Voyageurs`. At `--width 1200` it "needs" 1931 and is drawn at 62%,
   though two thirds of its header is empty. Its neighbor's is at full size.
3. **Should two services' codes be allowed to look the same?** `X` and `X` with U+200B after it are
   accepted as two, and so are the two Unicode spellings of `é`. Only color tells their badges apart.
4. **Should a file with no services still be accepted?** The sample, cut off at the end of line 39,
   exits with 0 and replaces all 21 posters with "No trains leave from here". The owner has allowed
   such a file, but it may be a broken export. A closed station's old poster also stays in the folder
   with no warning, as NOTES.md says.
5. **Should there be more room between a station's two names?** README.md names this gap. With
   `gypsy jpg ỵ ặ ệ | ỄỄỄ ẪẪ ỔỔ`, the accents reach the tails of the name above. Both can be read.
