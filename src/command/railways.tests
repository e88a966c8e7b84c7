// The parts that the command's tests put their network files together from.

const station_lines: List<Text> = [
  "station A Aber | Rivermouth\n",
  "station B Bryn | Hill\n",
  "station C Cwm | Valley\n",
  "station D Dôl | Meadow\n",
  "station E Eglwys | Church\n",
  "station F Ffordd | Road\n",
  "station G Glan | Shore\n",
  "station H Hafod | Upland\n",
  "station I Ynys | Island\n",
]

// This many stations, from A on, with no tracks.
pub fn stations(count: Size) -> Text { station_lines[..count].join("") }

// The same, on one track.
pub fn line(count: Size) -> Text {
  codes = "ABCDEFGHI".char_list()[..count].map(letter => "{letter}")
  "{stations(count)}track {codes.join(" ")}\n"
}

pub const express = "service X Cyflym | Express\n  stops A C\n"
pub const local = "service L Lleol | Local\n  stops A B C\n"

// The sample that README.md uses.
pub const valleys: [u8] = embed "../../examples/valleys.txt"

// A's poster, where `local` is the only service.
pub const local_poster: Str = embed "expected/local.svg"
