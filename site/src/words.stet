// How the screens word amounts and states.
import locale
import ../../src/account { Signature }
import ../../src/floor { Tile }
import ../../src/jobs { Job }
import ../../src/records { Counts }
import ../../src/stages { Stage }

pub fn trays(count: Int) -> Text { counted(count, "tray", "trays") }
pub fn parts(count: Int) -> Text { counted(count, "part", "parts") }
pub fn parts_in(tiles: [Tile]) -> Text { parts(tiles.sum(tile => Int(tile.parts))) }

pub fn counts(of: Counts) -> Text {
  "{of.good.with_commas()} good and {of.rejected.with_commas()} rejected"
}

pub fn job(of: Job) -> Text {
  "{parts(of.parts)} · {of.part}{if of.is_fetched_back { " · Fetched back" } else { "" }}"
}

pub fn signed(made: Signature) -> Text { "{made.by} · {locale.date_time(made.at)}" }

// Names some trays, as in "trays 4–7 and 9".
pub fn tray_list(tiles: [Tile]) -> Text { numbered(tiles.map(tile => tile.number)) }

pub fn numbered(numbers: [Int]) -> Text {
  var runs = List<(Int, Int)>()
  for number in numbers {
    if runs.last()?.1 == number - 1 {
      runs[runs.size - 1].1 = number
    } else {
      runs.push((number, number))
    }
  }

  var named: List<Text> =
    runs.map(((first, last)) => if first == last { "{first}" } else { "{first}–{last}" })
  last = named.pop() else return "no trays"
  noun = if numbers.size == 1 { "tray" } else { "trays" }
  if named.is_empty() { "{noun} {last}" } else { "{noun} {named.join(", ")} and {last}" }
}

fn counted(count: Int, one: Str, many: Str) -> Text {
  "{count.with_commas()} {if count == 1 { one } else { many }}"
}

pub table stage(of: Stage) -> Str {
  :waiting    => "Waiting"
  :passed     => "Released"
  :held       => "Held"
  :claimed    => "Being sorted"
  :sorted     => "Sorted"
  :to_fetch   => "To fetch back"
  :signed_off => "Signed off"
  :struck_out => "Struck out"
}

expect trays(1) == "1 tray" and parts(12_500) == "12,500 parts"
expect numbered([]) == "no trays" and numbered([4]) == "tray 4" and numbered([4, 5]) == "trays 4–5"
expect numbered([1, 3, 4, 5, 9]) == "trays 1, 3–5 and 9"
