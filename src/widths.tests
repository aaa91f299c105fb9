fn fitted(wanted: List<Width>, capacity: Capacity) -> List<Width> {
  widths = fit(wanted, capacity)
  List.filled_by(wanted.size, glyph => widths.width(glyph))
}

test "widths that fit are kept, and equal ones take one entry" {
  expect fitted([500, 278, 500, 0], 3) == [500, 278, 500, 0]
  expect fitted([], 1) == []
}

test "widths that share an entry meet in the middle, rounded down" {
  expect fitted([500, 278, 505], 2) == [502, 278, 502]
  expect fit([500, 278, 505], 2).largest_error([500, 278, 505]) == 3
}

test "a width that has an entry to itself is kept" {
  expect fitted([100, 110, 111, 200, 210], 3) == [100, 110, 110, 205, 205]
}

test "the merging stops once the rest fit" {
  expect fitted([10, 12, 50, 52], 3) == [11, 11, 50, 52]
}

test "the merging stops partway through a run of close widths" {
  expect fit([100, 200, 300, 400, 500, 501, 600], 4).entries == [150, 350, 500, 600]
}

test "the narrowest and the widest can share" {
  expect fit([0, max_width], 1).largest_error([0, max_width]) == 1 << 30
}

test "a full table uses its last entry" {
  wanted: List<Width> = List.filled_by(257, at => Width(at * 10))
  widths = fit(wanted, 256)
  expect widths.entry_of[256] == 255 and widths.largest_error(wanted) == 5
}

test "a table of its own widths is the same table" (wanted: List<Width>, capacity: Capacity) {
  expect fit(fitted(wanted, capacity), capacity) == fit(wanted, capacity)
}

// `fit` panics on an entry that no width uses, and only an ascending table comes back from a
// source.
test "every small set of widths uses all of its entries, which ascend" {
  for chosen in 0..1 << 13 {
    wanted = List.filled_by(13, width => Width(width)).filter(width => ((chosen >> width) & 1) == 1)
    for capacity in 1..=5 {
      expect fit(wanted, capacity).entries == Set.of(fitted(wanted, capacity)).keys().sorted()
      expect fit(wanted, capacity).entries.size == min(wanted.size, capacity)
    }
  }
}
