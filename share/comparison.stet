// Which offer is the cheapest in each year, and when that changes.
import ./terms { last_year, Terms, Year }

// A buyer's offers go by letter, so that a family can talk about them on the phone.
pub type Letter = a | b | c | d | e | f

pub fn Letter.capital(self) -> Text { @name.upper_ascii() }

// As much of an offer as it takes to compare it.
pub data Quote { key letter: Letter, title: Text, terms: Terms }

// All the quotes that tie for the lowest total cost.
pub fn cheapest(quotes: [Quote], year: Year) -> List<Quote> {
  claim every winner in result {
    quotes.has(winner) and every other in quotes {
      winner.terms.total_cost(year) <= other.terms.total_cost(year)
    }
  }

  claim every quote in quotes {
    result.has(quote)
      or any other in quotes { other.terms.total_cost(year) < quote.terms.total_cost(year) }
  }

  quotes.filter(quote => {
    quotes.all(other => quote.terms.total_cost(year) <= other.terms.total_cost(year))
  })
}

// A run of years in which the same quotes are the cheapest.
pub data Stretch { key first: Year, last: Year, cheapest: List<Quote> }

// Divides all the years into stretches. The cheapest changes at the start of each but the first.
pub fn stretches(quotes: [Quote]) -> List<Stretch> {
  var found = List<Stretch>()
  var current = Stretch { first: 1, last: 1, cheapest: cheapest(quotes, 1) }
  for year in 2..=last_year {
    winners = cheapest(quotes, year)
    if winners == current.cheapest {
      current.last = year
    } else {
      found.push(replace(edit current, Stretch { first: year, last: year, cheapest: winners }))
    }
  }

  found.push(current)
  found
}
