fn count_pixels(drops_lost: Int, kinds: [u8]) -> Int {
  rows_of(spoon_sheet).sum(row => spoon_pixels(row, drops_lost).count(pixel => kinds.has(pixel)))
}

test "a spoon's picture shows each drop that it lost" {
  drops = each(0..=4)
  expect count_pixels(drops, "o") == drops
}

test "each drop leaves less of the spoon, and it hangs lower" {
  drops = each(1..=4)
  expect count_pixels(drops, "#+") < count_pixels(drops - 1, "#+")

  tops = List.filled_by(5, lost => {
    rows_of(spoon_sheet).find_where(row => spoon_pixels(row, lost).has('#')) else panic("no spoon")
  })

  expect tops[drops] > tops[drops - 1]
}

test "the rack fits a terminal, and plain ink has no escape codes" {
  for line in rack([0, 1, 2, 3, 4], :plain) { expect line.char_count() == 75 }
  expect not (rack([0, 1, 2, 3, 4], :plain) + cold_palm(:plain)).join("").contains("\u{1b}")
}

test "the rack uses the eight basic colors, and each line resets them" {
  lines = rack([1, 2, 3, 4, 2], :colored)
  expect lines.all(line => line.ends_with("\u{1b}[0m"))
  for color in 0..8 { expect lines.any(line => line.contains("\u{1b}[3{color};")) }
}
