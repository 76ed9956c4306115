// Reads back what the program printed.
import ../game { Farmer }

// All that follows the marker. The test fails if the marker wasn't printed.
pub fn text_after(printed: Str, marker: Str) -> Text {
  printed.cut_text(marker).1 else panic("this wasn't printed: {marker}")
}

// The same, but only as far as `end`, if that was printed.
pub fn text_between(printed: Str, marker: Str, end: Str) -> Text {
  text_after(printed, marker).cut_text(end).0
}

pub fn numbers_in(line: Str) -> List<Int> {
  line.words().filter_map(word => word.trim_chars(ascii_set(",.()")).to_int())
}

pub fn lines_starting(printed: Str, start: Str) -> List<Str> {
  printed.lines().filter(line => line.starts_with(start))
}

// One farmer's bid on each turn.
pub fn bids_in(printed: Str, farmer: Farmer) -> List<Int> {
  position = if farmer == :player { 0 } else { 1 }
  lines_starting(printed, "You bid ").map(line => numbers_in(line)[position])
}

// The rows of the first chart. There are none if no chart was printed.
pub fn chart_rows(printed: Str) -> List<Str> {
  chart = printed.cut_text("Yours  Worth\n").1 else return []
  chart.cut_text("\n\n").0.lines()
}
