// What a contract costs and returns. The page does these sums itself, so the lengths of stay that a
// buyer tries never have to reach the server.

pub type Money = Decimal(2)

// A form shows the message that follows each `where`.
pub type EntryPrice = Money where 1 <= it <= 100_000_000, "Enter a price from $1 to $100,000,000."
pub type MonthlyCharge = Money where 0 <= it <= 100_000, "Enter a charge from $0 to $100,000."

pub type Hundredths = Decimal(2)
pub type Percent = Hundredths where 0 <= it <= 100, "Enter a percentage from 0 to 100."
pub type Rise = Hundredths where 0 <= it <= 10, "Enter a percentage from 0 to 10."

pub const last_year = 40

// Leaving in a year means leaving at the end of it.
pub type Year = Int where 1 <= it <= last_year, "Choose a year from 1 to 40."

// The departure fee grows by `fee_per_year` until it reaches `fee_cap`. Both are percentages of the
// entry price.
pub data Terms {
  entry_price: EntryPrice,
  monthly_charge: MonthlyCharge,
  fee_per_year: Percent,
  fee_cap: Percent,
  charge_rise: Rise = 0,  // each year, as a percentage of the year before's monthly charge
  value_share: Percent = 0,  // the resident's, of any gain or loss in the home's value
}

// Drops any fraction of a cent.
fn percent_of(amount: Money, percent: Hundredths) -> Money {
  Money.units(amount.units * percent.units / 10_000)
}

// Rounds down, in the resident's favor. `basis_points` are hundredths of a percent.
fn Terms.share_of_price(self, basis_points: Int) -> Money {
  require 0 <= basis_points <= 10_000

  Money.units(@entry_price.units * basis_points / 10_000)
}

// The cap in dollars.
pub fn Terms.highest_fee(self) -> Money {
  claim result.units == @entry_price.units * @fee_cap.units / 10_000

  @share_of_price(@fee_cap.units)
}

pub fn Terms.departure_fee(self, year: Year) -> Money {
  claim result.units
    == min(@entry_price.units * @fee_per_year.units * year, @entry_price.units * @fee_cap.units)
      / 10_000

  // The fee never exceeds its cap, even by a fraction of a cent.
  claim result.units * 10_000 <= @entry_price.units * @fee_cap.units
  claim result <= @highest_fee()

  @share_of_price(min(@fee_per_year.units * year, @fee_cap.units))
}

pub fn Terms.money_back(self, year: Year) -> Money {
  claim result.units == @entry_price.units - @departure_fee(year).units

  // Leaving never puts anyone in debt, and never returns more than they paid.
  claim 0 <= result <= @entry_price

  @entry_price - @departure_fee(year)
}

pub fn Terms.charges_paid(self, year: Year) -> Money {
  var monthly: Money = @monthly_charge, paid: Money = 0
  for _ in 0..year {
    paid += monthly * 12
    monthly += percent_of(monthly, @charge_rise)
  }

  paid
}

pub fn Terms.total_cost(self, year: Year) -> Money {
  // Every cent that's paid is either a cost or comes back.
  claim result.units + @money_back(year).units == @entry_price.units + @charges_paid(year).units

  @departure_fee(year) + @charges_paid(year)
}

// The year in which the fee reaches its cap, or none if there's no fee.
pub fn Terms.year_of_cap(self) -> Int? {
  claim if result is some(year) {
    @fee_per_year.units * (year - 1) < @fee_cap.units <= @fee_per_year.units * year
  }

  claim (result is none) == (@fee_per_year == 0 or @fee_cap == 0)

  // Nobody is told that there's no fee, and then charged one.
  claim every year: Year {
    if result is none { @departure_fee(year) == 0 }
  }

  if @fee_per_year == 0 or @fee_cap == 0 { return none }
  @fee_cap.units.ceil_div(@fee_per_year.units)
}

pub proof fn staying_longer_never_returns_more(terms: Terms, earlier: Year, later: Year) {
  claim if earlier <= later { terms.money_back(later) <= terms.money_back(earlier) }
}
