#!/bin/sh
# Draws every poster of a railway about the size of a country's: a main line of 100 stations with a
# branch of 24 from each, and 300 services. It runs in an empty folder.
set -eu

awk 'BEGIN {
  for (m = 0; m < 100; m++) print "station M" m " Cyffordd " m " | Junction " m
  for (m = 0; m < 100; m++) {
    if (m > 0) print "track M" (m - 1) " M" m
    branch = "M" m
    for (b = 1; b <= 24; b++) {
      print "station B" m "-" b " Pentref " m "-" b " | Village " m "-" b
      branch = branch " B" m "-" b
    }
    print "track " branch
    print "service L" m " Lleol | Local\nstops " branch
    print "service X" m " Cyflym | Express\nstops M" ((m + 50) % 100) " M" m " B" m "-12 B" m "-24"
    stops = ""
    for (at = m % 7; at < 100; at += 1 + m % 9) stops = stops " M" at
    print "service R" m " Rhanbarthol | Regional\nstops" stops
  }
}' > railway

"$PROGRAM" railway --out posters
test "$(ls posters | wc -l)" -eq 2500
grep -qF '>Change at Cyffordd 7<' posters/M57.svg
test "$(tail -n 1 posters/M50.svg)" = '</svg>'

# One poster that lists every other station.
"$PROGRAM" railway --station B3-5 --changes 3 > whole.svg
test "$(grep -c 'class="station".*>Village ' whole.svg)" -eq 2399

# The same at the least width and at the greatest.
for width in 400 10000; do
  "$PROGRAM" railway --station B3-5 --changes 3 --width $width > sized.svg
  head -n 1 sized.svg | grep -qF " width=\"$width\" "
  test "$(grep -c 'class="station".*>Village ' sized.svg)" -eq 2399
done

# Every poster again, with 50 destinations.
awk 'BEGIN { for (m = 0; m < 100; m += 2) print "destinations B" m "-" (1 + m % 24) }' >> railway
"$PROGRAM" railway --changes 3 --out posters
test "$(grep -lF '>Other stations<' posters/* | wc -l)" -eq 2500
test "$(grep -lF '>Village 98-3<' posters/* | wc -l)" -eq 2500
