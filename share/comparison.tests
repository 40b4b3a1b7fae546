import ./terms { classic, gradual, low_entry }

fn quotes_of(all_terms: [Terms]) -> List<Quote> {
  List.filled_by(min(all_terms.size, Letter.all.size), i => {
    Quote { letter: Letter.all[i], title: "", terms: all_terms[i] }
  })
}

fn summary(all_terms: [Terms]) -> List<Text> {
  stretches(quotes_of(all_terms)).map(stretch => {
    "{stretch.first}-{stretch.last} {stretch.cheapest.map(quote => quote.letter.capital()).join("")}"
  })
}

// Year 5 costs 186,000, 139,500 and 165,000. Year 7 costs 230,400, 195,300 and 187,800.
// Year 17 costs 302,400, 376,800 and 301,800. Year 18 costs 309,600, 385,200 and 313,200.
test "the cheapest changes as fees reach their caps and charges add up" {
  expect summary([classic, gradual, low_entry]) == ["1-6 B", "7-17 C", "18-40 A"]
}

test "a tie is a stretch of its own" {
  // Both cost 252,000 in year 10.
  no_fee = Terms { ..classic, monthly_charge: 2_100, fee_per_year: 0 }
  expect summary([classic, no_fee]) == ["1-9 B", "10-10 AB", "11-40 A"]
  expect summary([classic, classic]) == ["1-40 AB"]
}

test "nothing changes with one offer, or none" {
  expect summary([gradual]) == ["1-40 A"]
  expect summary([]) == ["1-40 "]
}

test "each year is in one stretch, and each new stretch is a change" (all_terms: List<Terms>) {
  quotes = quotes_of(all_terms)
  found = stretches(quotes)
  for year in 1..=last_year {
    around = found.filter(stretch => stretch.first <= year <= stretch.last)
    expect around.size == 1 and around[0].cheapest == cheapest(quotes, year)
  }

  for i in 1..found.size { expect found[i - 1].cheapest != found[i].cheapest }
}
