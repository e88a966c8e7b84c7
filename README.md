# strips

Draws a "trains from here" poster for each station of a railway, as an SVG. Every train that leaves
the station is a line, with a dot wherever it stops. The lines run side by side down a trunk and turn
off into branches. Each station has both of its names, and one that every train skips says where to
change.

    stet build
    tmp/main examples/valleys.txt --out tmp/posters          # saves CODE.svg for every station
    tmp/main examples/valleys.txt --station CAN > tmp/CAN.svg  # prints one

It exits with 1 for a mistake in the network file, and names the line. It exits with 2 for a wrong
command line or a file that can't be read, and with 3 if it can't write a poster.

## The network file

It's UTF-8 text. Indentation and blank lines don't matter, and a line that begins with # is a comment.

    station CAN Abermôr Canolog | Seamouth Central
    station PON Pontarian | Silverbridge
    station MEL Melin Wen | Whitemill
    station BLA Blaen-y-cwm | Valley Head
    track CAN PON MEL BLA

    service X Cyflym | Express
      stops CAN PON BLA
    service L Lleol | Local
      color #1668b8
      stops PON MEL BLA

    phrase change-at Newid: {station} | Change at {station}

| Line | Meaning |
|-|-|
| `station CODE NAME \| NAME` | A station, before any line that uses it. Its code has ASCII letters, digits, - and _, in any case. |
| `track CODE CODE …` | Joins each station to the next, in both directions. |
| `service CODE NAME \| NAME` | A service, which the next four kinds of line describe. Its code is printed on its line, so a short one looks best. |
| `stops CODE CODE …` | Its stops in order, on as many lines as you like. Between two, it takes the way past the fewest stations. To send it another way, or to settle a tie, add a station that it runs through, as `(CODE)`. |
| `color #rrggbb` | Its color, in place of one from the palette. |
| `one-way` | It runs only in the listed direction. Otherwise it runs both ways. |
| `circular` | It ends where it begins, and passengers can stay on past there. |
| `phrase KEY WORDS \| WORDS` | Translates the poster's own words, which are otherwise English. The keys are `title`, `no-trains`, `stops`, `passes`, `change-here`, `change-at` and `no-direct`. |

## What's proved, and what's tested

Proved, for every railway:
- Filling in a service's way along the tracks adds no stop, loses none and keeps their order.
- Each line of a strip starts where its train stops at this station, and goes down the tree through
  that train's next stations in order. It's marked for a dot just where the train stops.
- The advice for a station is "direct" just when a train from here stops there, so no change is
  suggested then.
- A suggested change is at a station where both trains stop, with the first coming from here and the
  second going on to the destination. If such a change exists and there's no direct train, one is
  suggested.

Those proofs start from the services as they were read, and end before anything is drawn. The rest is
only tested:
- Reading the file, choosing the way along the tracks, and turning a service into trips in each
  direction and around a circle.
- That every train that leaves has a line, which reaches its last stop, and that lines which have
  come the same way are merged.
- Which change is the best one.
- The picture. The tests read generated posters back from their SVG, and compare the dots, the order,
  the names and the changes with a plain model. They also check that nothing covers a name and that
  no lines cross.
- That names fit. They're never cut or wrapped, but the room for them is a generous estimate, since
  the viewer picks the font. A test measures it in Chromium, with Liberation Sans and DejaVu Sans.

A railway of 2,500 stations and 300 services takes about two seconds.
