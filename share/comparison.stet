// Which offer is the cheapest in each year, and when that changes.
import ./terms { Guesses, last_year, Terms, Year }

// A buyer's offers go by letter, so that a family can talk about them on the phone.
pub type Letter = a | b | c | d | e | f

pub fn Letter.capital(self) -> Text { @name.upper_ascii() }

// As much of an offer as it takes to compare it.
pub data Quote { key letter: Letter, title: Text, terms: Terms }

// All the quotes that tie for the lowest total cost.
pub fn cheapest(quotes: [Quote], year: Year, guesses: Guesses) -> List<Quote> {
  claim every winner in result {
    quotes.has(winner) and every other in quotes {
      winner.terms.total_cost(year, guesses) <= other.terms.total_cost(year, guesses)
    }
  }

  claim every quote in quotes {
    result.has(quote) or any other in quotes {
      other.terms.total_cost(year, guesses) < quote.terms.total_cost(year, guesses)
    }
  }

  // There's always a cheapest, unless there's nothing to compare.
  claim result.is_empty() == quotes.is_empty()

  lowest = quotes.map(quote => quote.terms.total_cost(year, guesses)).min()
  quotes.filter(quote => quote.terms.total_cost(year, guesses) == lowest)
}

// A run of years in which the same quotes are the cheapest.
pub data Stretch { key first: Year, last: Year, cheapest: List<Quote> }

// Divides all the years into stretches. The cheapest changes at the start of each but the first.
pub fn stretches(quotes: [Quote], guesses: Guesses) -> List<Stretch> {
  // Each year is in just one stretch, and they're in order.
  claim result.size > 0 and result[0].first == 1 and result[result.size - 1].last == last_year
  claim every stretch in result { stretch.first <= stretch.last }
  claim every i in 1..result.size { result[i].first == result[i - 1].last + 1 }

  // No change is missed, and none is made up.
  claim every stretch in result { holds_throughout(stretch, quotes, guesses) }
  claim every i in 1..result.size { result[i].cheapest != result[i - 1].cheapest }

  // Nobody is steered to an offer in a year when another would cost them less.
  claim every stretch in result {
    every year: Year {
      if stretch.first <= year <= stretch.last {
        every winner in stretch.cheapest {
          every other in quotes {
            winner.terms.total_cost(year, guesses) <= other.terms.total_cost(year, guesses)
          }
        }
      }
    }
  }

  var found = List<Stretch>()
  var current = Stretch { first: 1, last: 1, cheapest: cheapest(quotes, 1, guesses) }
  for year in 2..=last_year {
    winners = cheapest(quotes, year, guesses)
    if winners == current.cheapest {
      current.last = year
    } else {
      found.push(replace(edit current, Stretch { first: year, last: year, cheapest: winners }))
    }
  }

  found.push(current)
  found
}

spec fn holds_throughout(stretch: Stretch, quotes: [Quote], guesses: Guesses) -> Bool {
  every year: Year {
    if stretch.first <= year <= stretch.last { stretch.cheapest == cheapest(quotes, year, guesses) }
  }
}
