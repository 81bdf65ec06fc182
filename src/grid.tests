const grid = Grid(Span { low: 0, high: 100 }, 50, 20)

test "the ends and the marks between them are tried" {
  expect grid.centers(Span { low: 15, high: 85 }, []) == [15, 30, 50, 70, 85]
}

test "a slot between two marks is tried" {
  blocked = [Span { low: 0, high: 40 }, Span { low: 42, high: 100 }]
  expect grid.centers(Span { low: 15, high: 85 }, blocked).has(41)
}

test "a huge side with many regions has few centers" {
  side = Span { low: -1_000_000, high: 1_000_000 }
  blocked = List.filled_by(5000, i => Span { low: 100 * i, high: 100 * i + 10 })
  expect Grid(side, 0, 1).centers(side, blocked).size < 400
}
