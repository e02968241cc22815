// How the screens word amounts and states.
import ../../src/floor { Stage, Tile }

pub fn trays(count: Int) -> Text { counted(count, "tray", "trays") }
pub fn parts(count: Int) -> Text { counted(count, "part", "parts") }
pub fn parts_in(tiles: [Tile]) -> Text { parts(tiles.sum(tile => Int(tile.parts))) }

fn counted(count: Int, one: Str, many: Str) -> Text {
  "{count.with_commas()} {if count == 1 { one } else { many }}"
}

pub table stage(of: Stage) -> Str {
  :waiting => "Waiting"
  :passed  => "Released"
  :held    => "Held"
}

expect trays(1) == "1 tray" and parts(12_500) == "12,500 parts"
