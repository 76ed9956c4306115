import ./helpers { junctions, web_of }

expect all_spots().map(spot => name(spot)).join(" ")
  == "A B C D E F G HOME H I J RIVAL K L M N O P Q"

test "draws two-way paths, one-way paths and the donkey" {
  paths = web.with_paths([(9, 4), (4, 9), (4, 3), (3, 7), (8, 7), (8, 9), (9, 8)])
  expect draw(paths, 9).lines() == [
    `              A       B       C`,
    "",
    `          D --<-- E       F       G`,
    `        /           \`,
    `   HOME ----- H -----(I)----- J ----- RIVAL`,
    `                        \           /`,
    `          K       L       M -->-- N`,
    "",
    `              O       P       Q`,
  ]
  expect draw(paths, 7).contains("  (HOME)----- H ----- I ----- J ----- RIVAL\n")
  expect draw(paths, 11).contains("   HOME ----- H ----- I ----- J -----(RIVAL)\n")
}

test "a long label leaves a path's arrow showing" {
  paths = web.with_paths([(8, 7), (9, 8)])
  expect draw_labeled(paths, 9, _ => "100").contains("HOME ----- 100 <--(100)>-- 100 --- RIVAL\n")
}

// Finds a spot's name in a drawing, and returns its line and the column that its paths point at.
fn locate(lines: [Str], spot: Spot) -> (Int, Int) {
  for line, text in lines {
    plain = text.replace("(", " ").replace(")", " ") + " "
    start = plain.find_bytes(" {name(spot)} ") else continue
    return (line, if spot == web.left_haystack { start + 4 } else { start + 1 })
  }

  panic("a spot wasn't drawn")
}

// Reads a drawing as a player would.
fn seems_to_lead(lines: [Str], from: Spot, to: Spot) -> Bool {
  (from_line, from_column) = locate(lines, from)
  (to_line, to_column) = locate(lines, to)
  (down, across) = (to_line - from_line, to_column - from_column)
  mark = lines[(from_line + to_line) / 2].get((from_column + to_column) / 2) else ' '
  match (down, across) {
    (0, 8) => mark is '-' | '>'
    (0, -8) => mark is '-' | '<'
    (2, 4) | (-2, -4) => mark == '\\'
    (2, -4) | (-2, 4) => mark == '/'
    else => false
  }
}

test "the drawing shows just the steps that can be taken, and the donkey" (
  seed: u32,
  donkey: Spot,
) {
  paths = web_of(seed)
  drawing = draw(paths, donkey)
  expect drawing.count("(") == 1 and drawing.contains("({name(donkey)})")
  for from in junctions() {
    expect all_spots().filter(to => seems_to_lead(drawing.lines(), from, to)) == paths.exits(from)
  }
}
