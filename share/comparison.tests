import ./terms {
  classic, dearest, EntryPrice, gradual, Hundredths, low_entry, MonthlyCharge, no_guesses, Percent,
  shared,
}

fn quotes_of(all_terms: [Terms]) -> List<Quote> {
  List.filled_by(min(all_terms.size, Letter.all.size), i => {
    Quote { letter: Letter.all[i], title: "", terms: all_terms[i] }
  })
}

fn summary(all_terms: [Terms], guesses: Guesses = no_guesses) -> List<Text> {
  stretches(quotes_of(all_terms), guesses).map(stretch => {
    "{stretch.first}-{stretch.last} {stretch.cheapest.map(quote => quote.letter.capital()).join("")}"
  })
}

// Year 5 costs 186,000, 139,500 and 165,000. Year 7 costs 230,400, 195,300 and 187,800.
// Year 17 costs 302,400, 376,800 and 301,800. Year 18 costs 309,600, 385,200 and 313,200.
test "the cheapest changes as fees reach their caps and charges add up" {
  expect summary([classic, gradual, low_entry]) == ["1-6 B", "7-17 C", "18-40 A"]
}

test "a guess can change which is cheapest" {
  expect summary([classic, shared]) == ["1-40 A"]
  expect summary([classic, shared], guesses: Guesses { value_change: 4 }) == ["1-40 B"]
  expect summary([classic, gradual, low_entry], guesses: Guesses { interest: 4 })
    == ["1-4 B", "5-40 C"]
}

test "a tie is a stretch of its own" {
  // Both cost 252,000 in year 10.
  no_fee = Terms { ..classic, monthly_charge: 2_100, fee_per_year: 0 }
  expect summary([classic, no_fee]) == ["1-9 B", "10-10 AB", "11-40 A"]
  expect summary([classic, classic]) == ["1-40 AB"]
}

test "the cheapest never changes with one offer, or none" {
  expect summary([gradual]) == ["1-40 A"]
  expect summary([]) == ["1-40 "]
}

test "each year is in one stretch, and each new stretch is a change" (
  all_terms: List<Terms>,
  guesses: Guesses,
) {
  quotes = quotes_of(all_terms)
  found = stretches(quotes, guesses)
  for year in 1..=last_year {
    around = found.filter(stretch => stretch.first <= year <= stretch.last)
    expect around.size == 1 and around[0].cheapest == cheapest(quotes, year, guesses)
  }

  for i in 1..found.size { expect found[i - 1].cheapest != found[i].cheapest }
}

// ## Against a plain ledger

// Generated terms may or may not cross or tie. These round figures often do, and the test counts
// how often.
fn round_terms() -> List<Terms> {
  var found = List<Terms>()
  for entry_price in [EntryPrice(120_000), 240_000] {
    for monthly_charge in [MonthlyCharge(0), 100, 300] {
      for (fee_per_year, fee_cap) in round_fees {
        found.push(Terms { entry_price, monthly_charge, fee_per_year, fee_cap })
      }
    }
  }

  found
}

const round_fees: List<(Percent, Percent)> = [(0, 0), (1, 30), (2, 15), (10, 10), (5, 40)]

// How a stay stands at the end of a year, in cents.
data Entry { charges: Int, gain: Int, lost_interest: Int, back: Int, cost: Int }

// A percentage of an amount. It takes the sign off before it drops the fraction of a cent.
fn part_of(cents: Int, hundredths: Int) -> Int {
  size = (cents.abs() * hundredths.abs()).floor_div(10_000)
  if (cents < 0) == (hundredths < 0) { size } else { -size }
}

// An entry for each year. It adds up one year at a time, and uses none of the app's sums.
fn ledger(terms: Terms, guesses: Guesses) -> List<Entry> {
  price = terms.entry_price.units
  var entries = List<Entry>(), monthly = terms.monthly_charge.units, value = price
  var fee_share = 0, charges = 0, lost_interest = 0
  for year in 1..=40 {
    lost_interest += part_of(price + charges + lost_interest, guesses.interest.units)
    if year > 1 { monthly += part_of(monthly, terms.charge_rise.units) }
    for _ in 0..12 { charges += monthly }
    fee_share = min(fee_share + terms.fee_per_year.units, terms.fee_cap.units)
    fee = part_of(price, fee_share)

    value += part_of(value, guesses.value_change.units)
    share = part_of((value - price).abs(), terms.value_share.units)
    (gain, loss) = if value >= price { (share, 0) } else { (0, min(share, price - fee)) }
    entries.push(Entry {
      charges,
      gain: gain - loss,
      lost_interest,
      back: price - fee + gain - loss,
      cost: fee + charges + lost_interest - gain + loss,
    })
  }

  entries
}

// Reaches every guess that can be made.
fn guesses_from(pick: u16) -> Guesses {
  Guesses {
    value_change: Hundredths.units(50 * (Int(pick) % 41 - 20)),
    interest: Hundredths.units(50 * (Int(pick) / 41 % 21)),
  }
}

fn check_against_ledger(terms: Terms, guesses: Guesses) {
  for at, entry in ledger(terms, guesses) {
    year = at + 1
    expect entry == Entry {
      charges: terms.charges_paid(year).units,
      gain: terms.gain(year, guesses.value_change).units,
      lost_interest: terms.lost_interest(year, guesses.interest).units,
      back: terms.money_back(year, guesses).units,
      cost: terms.total_cost(year, guesses).units,
    }
  }
}

test "every figure of any offer agrees with its ledger" (terms: Terms, pick: u16) {
  check_against_ledger(terms, guesses_from(pick))
}

test "the dearest offer and an odd one agree with their ledgers, under every pair of guesses" {
  odd = Terms { ..shared, entry_price: 999.99, charge_rise: 3.33, value_share: 87.65 }
  for pick in 0..41 * 21 {
    for terms in [dearest, odd] { check_against_ledger(terms, guesses_from(u16(pick))) }
  }
}

// What `summary` should give, by the ledgers.
fn summary_by_ledger(all_terms: [Terms], guesses: Guesses = no_guesses) -> List<Text> {
  ledgers = all_terms.map(terms => ledger(terms, guesses).map(entry => entry.cost))
  winners = List.filled_by(40, at => {
    var letters = ""
    for i, costs in ledgers {
      if costs[at] == ledgers.map(it => it[at]).min() { letters.add("ABCDEF"[i..i + 1]) }
    }

    letters
  })

  var runs = List<Text>(), first = 1
  for year in 1..=40 {
    if year == 40 or winners[year] != winners[year - 1] {
      runs.push("{first}-{year} {winners[year - 1]}")
      first = year + 1
    }
  }

  runs
}

test "every pair of round offers changes places in the years that a ledger says" {
  var crossings = 0, passing_ties = 0, double_crossings = 0, last_year_changes = 0
  for one in round_terms() {
    for other in round_terms() {
      found = summary([one, other])
      expect found == summary_by_ledger([one, other])

      winners = found.map(run => Text(run.cut(' ').1 else ""))
      outright = winners.filter(letters => letters != "AB")
      if outright.has("A") and outright.has("B") { crossings += 1 }
      if winners == ["A", "AB", "B"] { passing_ties += 1 }
      if outright == ["A", "B", "A"] { double_crossings += 1 }
      if found.any(run => run.starts_with("40-40")) { last_year_changes += 1 }
    }
  }

  // Otherwise this test could pass without ever seeing the cheapest change.
  expect crossings == 284 and passing_ties == 82
  expect double_crossings == 12 and last_year_changes == 12
}

test "the cheapest of up to six round offers are those that their ledgers say" (picks: List<u8>) {
  choices = round_terms()
  all_terms = picks[..min(picks.size, 6)].map(pick => choices[Int(pick) % choices.size])
  expect summary(all_terms) == summary_by_ledger(all_terms)
}

test "the cheapest of any offers, under any guesses, are those that their ledgers say" (
  all_terms: [Terms; 4],
  pick: u16,
) {
  guesses = guesses_from(pick)
  expect summary(all_terms, guesses: guesses) == summary_by_ledger(all_terms, guesses: guesses)
}
