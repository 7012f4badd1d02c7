test "there are no gaps unless two links are wider than the narrowest" {
  widths: List<F64> = each([], [1.0, 2.0], [1.0, 1.0, 1.0], [1.0, 2.0, 1.0])
  expect gaps_among_wider(widths).is_empty()
}

test "widths that differ only by rounding are taken away together" {
  expect gaps_among_wider([0.3, 0.1 + 0.2, 2.0]).is_empty()
  expect gaps_among_wider([0.3, 0.3 + 1e-13, 2.0]).size == 2
}

// Returns all the gaps between the links that are wider than `width`, if there are two or more.
fn plain_gaps(widths: [F64], width: F64) -> List<Gap> {
  kept = List.filled_by(widths.size, at => Size(at)).filter(at => widths[at] > width)
  if kept.size < 2 { return [] }
  List.filled_by(kept.size, at => Gap {
    before: kept[at],
    first: kept[(at + 1) % kept.size],
    second: kept[(at + 2) % kept.size],
    after: kept[(at + 3) % kept.size],
  })
}

type SmallWidth = Int where 1 <= it <= 6

test "the gaps are those that each set of wider links has, and the whole node hasn't" (
  sizes: [SmallWidth],
) {
  widths = sizes.map(size => F64(size))
  (found, at_first) = (gaps_among_wider(widths), plain_gaps(widths, 0.0))
  expected = [1.0, 2.0, 3.0, 4.0, 5.0].flat_map(width => plain_gaps(widths, width))
  expect found.all(gap => expected.has(gap)) and found.size <= 3 * widths.size
  expect expected.all(gap => found.has(gap) or at_first.has(gap))
}
