expect all_spots().map(spot => name(spot)).join(" ")
  == "A B C D E F G HOME H I J RIVAL K L M N O P Q"

test "draws two-way paths, one-way paths and the donkey" {
  paths = web.with_paths([(9, 4), (4, 9), (4, 3), (3, 7), (8, 7), (8, 9), (9, 8)])
  expect draw(paths, 9).lines() == [
    `              A       B       C`,
    "",
    `          D --<-- E       F       G`,
    `        /           \`,
    `   HOME ----- H -----(I)----- J ----- RIVAL`,
    `                        \           /`,
    `          K       L       M -->-- N`,
    "",
    `              O       P       Q`,
  ]
  expect draw(paths, 7).contains("  (HOME)----- H ----- I ----- J ----- RIVAL\n")
  expect draw(paths, 11).contains("   HOME ----- H ----- I ----- J -----(RIVAL)\n")
}

test "a long label leaves a path's arrow showing" {
  paths = web.with_paths([(8, 7), (9, 8)])
  expect draw_labeled(paths, 9, _ => "100").contains("HOME ----- 100 <--(100)>-- 100 --- RIVAL\n")
}
