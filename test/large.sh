#!/bin/sh
# Draws every poster of a railway about the size of a country's: a main line of 100 stations with a
# branch of 24 from each, and 300 services. It runs in an empty folder.
set -eu

awk 'BEGIN {
  for (m = 0; m < 100; m++) print "station M" m " Cyffordd " m " | Junction " m
  for (m = 0; m < 100; m++) {
    if (m > 0) print "track M" (m - 1) " M" m
    branch = "M" m
    for (b = 1; b <= 24; b++) {
      print "station B" m "-" b " Pentref " m "-" b " | Village " m "-" b
      branch = branch " B" m "-" b
    }
    print "track " branch
    print "service L" m " Lleol | Local\nstops " branch
    print "service X" m " Cyflym | Express\nstops M" ((m + 50) % 100) " M" m " B" m "-12 B" m "-24"
    stops = ""
    for (at = m % 7; at < 100; at += 1 + m % 9) stops = stops " M" at
    print "service R" m " Rhanbarthol | Regional\nstops" stops
  }
}' > railway

"$PROGRAM" railway --out posters
test "$(ls posters | wc -l)" -eq 2500
grep -qF '>Change at Cyffordd 7<' posters/M57.svg
test "$(tail -n 1 posters/M50.svg)" = '</svg>'
