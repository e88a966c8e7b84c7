// Runs the command on a network file, and reads its posters back. Call these inside `with_tool`.
import server/scenarios { CommandResult, main_host, read_file, run_command, write_file }
import ../reading { Element }

pub fn run_on(file: [u8], options: Str) -> CommandResult {
  write_file("railway.txt", file)
  run_command("railway.txt {options}")
}

// A station's poster, which has to be the same whether it's printed or saved.
pub fn drawing_of(code: Str, file: [u8], options: Str = "") -> List<Element> {
  printed = run_on(file, "--station {code} {options}")
  expect run_on(file, "--station {code} {options} --out posters") == CommandResult {}
  expect printed == CommandResult { stdout: saved(code) }
  reading.elements(printed.stdout)
}

// What `--out posters` has saved for a station.
pub fn saved(code: Str) -> Text {
  read_file("posters/{code}.svg") else panic("{code}'s poster wasn't saved")
}

pub fn has_folder(path: Str) -> Bool { main_host().edit_disk(disk => disk.folders.has(path)) }
