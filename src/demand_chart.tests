import ./demand { Observation }

test "the curve steps down, marks what's prepared, and shades what isn't known" {
  known = demand.estimate([
    Observation { sold: 4, is_sold_out: false },
    Observation { sold: 8, is_sold_out: true },
  ])
  var frame = Frame.new((17, 3))
  draw(edit frame, known, 6, 4)
  expect frame.text().lines().map(line => line.trim_end()) == [
    "100% ████",
    "  0% ████████░░░░",
    "     0   6▲    12",
  ]
}

test "it can be drawn at any size" (
  size: (u8, u8),
  day: Observation,
  prepared: u16,
  batch: BatchSize,
) {
  var frame = Frame.new((Int(size.0), Int(size.1)))
  draw(edit frame, demand.estimate([day]), prepared, batch)
}
