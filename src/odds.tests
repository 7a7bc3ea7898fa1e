// Each total has so many of the games.
fn odds_of(games: [(Int, Int)]) -> Odds {
  all = games.sum(pair => pair.1)
  average = games.sum(((total, count)) => total * count) * 1_000_000 / all
  Odds(
    Outlook {
      totals: games.map(pair => pair.0),
      chances: games.map(pair => F64(pair.1) / F64(all)),
    },
    average,
  )
}

test "the figures match those worked out in whole numbers" (first: u8, others: List<(u8, u8)>) {
  var games: List<(Int, Int)> = [(first, 1)]
  for (gap, count) in others {
    games.push((games[games.size - 1].0 + 1 + gap % 3, 1 + count % 5))
  }

  odds = odds_of(games)
  all = games.sum(pair => pair.1)
  expect odds.lowest() == first and odds.highest() == games[games.size - 1].0
  for total in 0..odds.highest() + 3 {
    expect odds.exactly(total).text()
      == share_of(games.sum(pair => if pair.0 == total { pair.1 } else { 0 }), all)
    expect odds.at_least(total).text() == share_of(reaching(games, total), all)
  }

  for percent in 1..100 {
    grade = odds.grade(percent)
    expect 100 * reaching(games, grade) >= percent * all
    expect 100 * reaching(games, grade + 1) < percent * all
  }

  sum = games.sum(((total, count)) => count * total)
  squares = games.sum(((total, count)) => count * total * total)
  expect (odds.spread - millionths(F64(all * squares - sum * sum).sqrt() / F64(all))).abs() <= 1
}

fn reaching(games: [(Int, Int)], total: Int) -> Int {
  games.sum(pair => if pair.0 >= total { pair.1 } else { 0 })
}

// There are too few games here for a share to be under 0.01%.
fn share_of(games: Int, all: Int) -> Text {
  hundredths = (20_000 * games + all) / (2 * all)
  "{hundredths / 100}.{(hundredths % 100).zero_pad(2)}%"
}

test "a grade isn't met by a chance that only rounds to its share" {
  odds = odds_of([(1, 500_000_001), (2, 499_999_999)])
  expect odds.at_least(2).text() == "50.00%" and odds.grade(50) == 1
}

test "only what's impossible or certain prints as 0.00% or 100.00%" {
  (rare, of_low, of_high) = each(
    (0, "<0.01%", ">99.99%"),
    (49, "<0.01%", ">99.99%"),
    (50, "0.01%", ">99.99%"),
    (51, "0.01%", "99.99%"),
  )
  odds = odds_of([(1, rare), (3, 1_000_000 - rare)])
  expect [0, 1, 2, 3, 4].map(total => odds.exactly(total).text())
    == ["0.00%", of_low, "0.00%", of_high, "0.00%"]
  expect [0, 1, 2, 3, 4].map(total => odds.at_least(total).text())
    == ["100.00%", "100.00%", of_high, of_high, "0.00%"]
}
