// Draws the web as text.
import ./web { Spot, Web, all_spots, is_haystack, places }

const column_width = 4
const margin = 6

// Junctions are lettered in reading order.
pub fn name(spot: Spot) -> Text {
  if spot == web.left_haystack { return "HOME" }
  if spot == web.right_haystack { return "RIVAL" }
  before = all_spots().count(other => other < spot and not is_haystack(other))
  "{Char(u8('A' + before))}"
}

// Draws the spots by their names, with the donkey's in parentheses.
pub fn draw(paths: Web, donkey: Spot) -> Text { draw_labeled(paths, donkey, name) }

// Draws each junction as a label of up to three characters. The haystacks keep their names.
pub fn draw_labeled(paths: Web, donkey: Spot, label_of: fn(Spot) -> Text) -> Text {
  var canvas = List.filled(9, List.filled(2 * margin + 9 * column_width, u8(' ')))
  for a in all_spots() {
    for b in all_spots() {
      if a < b and (paths.leads(a, b) or paths.leads(b, a)) {
        text = stroke(paths, a, b)
        write(edit canvas, (x(a) + x(b)) / 2 - text.size / 2, (y(a) + y(b)) / 2, text)
      }
    }
  }

  for spot in all_spots() {
    label = if is_haystack(spot) { name(spot) } else { label_of(spot) }
    text = if spot == donkey { "({label})" } else { " {label} " }

    // A haystack's long name sticks out of the web, so that it doesn't cover a path.
    left = if spot == web.left_haystack { x(spot) + 2 - text.size } else { x(spot) - 1 }
    write(edit canvas, left, y(spot), text)
  }

  canvas.map(line => line.trim_end().utf8_lossy()).join("\n")
}

fn x(spot: Spot) -> Int { margin + places[spot].column * column_width }
fn y(spot: Spot) -> Int { 2 * places[spot].row }

// The path between two neighbors, where `a` comes first in reading order.
fn stroke(paths: Web, a: Spot, b: Spot) -> Str {
  if y(a) != y(b) {
    return if x(a) < x(b) { `\` } else { "/" }
  }

  if is_haystack(a) or is_haystack(b) or paths.leads(a, b) == paths.leads(b, a) { return "-----" }
  if paths.leads(a, b) { "-->--" } else { "--<--" }
}

fn write(edit canvas: List<List<u8>>, left: Int, line: Int, text: Str) {
  for at, byte in text.bytes { canvas[line][left + at] = byte }
}
