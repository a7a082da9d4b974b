import rolling { Rank, Window }
import ./helpers { less }

test "a rank says how many of the window's readings are lower" {
  readings: List<Int?> = [30, 10, none, 20, 40]
  expect rolling.ranks(readings, Window.trailing(3).needing(2), less) == [
    none,
    Rank { place: 0, size: 2 },
    none,
    Rank { place: 1, size: 3 },
    Rank { place: 2, size: 3 },
  ]
}

test "readings that tie are ranked in the list's order" {
  readings: List<Int?> = [7, 7, 7]
  ranks = rolling.ranks(readings, Window.centered(5).needing(1), less)
  expect ranks.map(rank => rank?.place) == [0, 1, 2]
}
