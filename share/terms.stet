// What a contract costs and returns. The page does these sums itself, so the lengths of stay and
// the guesses that a buyer tries never have to reach the server.

pub type Money = Decimal(2)

// A form shows the message that follows each `where`.
pub type EntryPrice = Money where 1 <= it <= 100_000_000, "Enter a price from $1 to $100,000,000."
pub type MonthlyCharge = Money where 0 <= it <= 100_000, "Enter a charge from $0 to $100,000."

pub type Hundredths = Decimal(2)
pub type Percent = Hundredths where 0 <= it <= 100, "Enter a percentage from 0 to 100."
pub type Rise = Hundredths where 0 <= it <= 10, "Enter a percentage from 0 to 10."

pub const last_year = 40

// Leaving in a year means leaving at the end of it.
pub type Year = Int where 1 <= it <= last_year, "Choose a year from 1 to 40."

// The departure fee grows by `fee_per_year` until it reaches `fee_cap`. Both are percentages of the
// entry price.
pub data Terms {
  entry_price: EntryPrice,
  monthly_charge: MonthlyCharge,
  fee_per_year: Percent,
  fee_cap: Percent,
  charge_rise: Rise = 0,     // each year, as a percentage of the year before's monthly charge
  value_share: Percent = 0,  // the resident's, of any gain or loss in the home's value
}

pub type ValueChange = Hundredths
  where -10 <= it <= 10 and it.units % 50 == 0, "Guess a change from -10% to 10%, in steps of 0.5."

pub type Interest = Hundredths
  where 0 <= it <= 10 and it.units % 50 == 0, "Guess interest from 0 to 10%, in steps of 0.5."

// What someone expects of each year to come, in percent: the change in the home's value, and the
// interest that the money could have earned. They belong to whoever is looking, and not to an
// offer.
pub data Guesses { value_change: ValueChange = 0, interest: Interest = 0 }

pub const no_guesses = Guesses {}

// Drops any fraction of a cent, so a negative result is rounded toward zero too.
fn percent_of(amount: Money, percent: Hundredths) -> Money {
  Money.units(amount.units * percent.units / 10_000)
}

// Rounds down, in the resident's favor. `basis_points` are hundredths of a percent.
fn Terms.share_of_price(self, basis_points: Int) -> Money {
  require 0 <= basis_points <= 10_000

  Money.units(@entry_price.units * basis_points / 10_000)
}

// The cap in dollars.
pub fn Terms.highest_fee(self) -> Money {
  claim result.units == @entry_price.units * @fee_cap.units / 10_000

  @share_of_price(@fee_cap.units)
}

pub fn Terms.departure_fee(self, year: Year) -> Money {
  claim result.units
    == min(@entry_price.units * @fee_per_year.units * year, @entry_price.units * @fee_cap.units)
      / 10_000

  // The fee never exceeds its cap, even by a fraction of a cent.
  claim result.units * 10_000 <= @entry_price.units * @fee_cap.units
  claim result <= @highest_fee()

  @share_of_price(min(@fee_per_year.units * year, @fee_cap.units))
}

pub fn Terms.charges_paid(self, year: Year) -> Money {
  claim result.units == charges_after(self, year)

  var monthly: Money = @monthly_charge, paid: Money = 0
  for done in 0..year {
    invariant monthly.units == charge_in(self, done + 1) and paid.units == charges_after(self, done)

    paid += monthly * 12
    monthly += percent_of(monthly, @charge_rise)
  }

  paid
}

fn Terms.home_value(self, year: Year, change: ValueChange) -> Money {
  claim result.units == value_after(self, change, year)

  var value: Money = @entry_price
  for done in 0..year {
    invariant value.units == value_after(self, change, done)

    value += percent_of(value, change)
  }

  value
}

// The resident's share of the change in the home's value. A loss is negative, and takes no more
// than the departure fee leaves.
pub fn Terms.gain(self, year: Year, change: ValueChange) -> Money {
  spec difference = value_after(self, change, year) - @entry_price.units
  spec part = difference.abs() * @value_share.units / 10_000
  spec left = @entry_price.units - @departure_fee(year).units
  claim result.units == if difference >= 0 { part } else { -min(part, left) }

  share = percent_of(@home_value(year, change) - @entry_price, @value_share)
  max(share, @departure_fee(year) - @entry_price)
}

// A year's own charges only start to lose interest in the next year.
pub fn Terms.lost_interest(self, year: Year, rate: Interest) -> Money {
  claim result.units == interest_after(self, rate, year)

  var monthly: Money = @monthly_charge, paid: Money = @entry_price, lost: Money = 0
  for done in 0..year {
    invariant monthly.units == charge_in(self, done + 1)
    invariant paid.units == @entry_price.units + charges_after(self, done)

    // The other two only feed this one, which is the claim for the years so far.
    invariant lost.units == interest_after(self, rate, done)

    lost += percent_of(paid + lost, rate)
    paid += monthly * 12
    monthly += percent_of(monthly, @charge_rise)
  }

  lost
}

pub fn Terms.money_back(self, year: Year, guesses: Guesses) -> Money {
  spec gain = @gain(year, guesses.value_change)
  claim result.units == @entry_price.units - @departure_fee(year).units + gain.units

  // Leaving never puts anyone in debt, and only a gain returns more than they paid.
  claim result >= 0
  claim if result > @entry_price { gain > 0 and @value_share > 0 and guesses.value_change > 0 }

  @entry_price - @departure_fee(year) + @gain(year, guesses.value_change)
}

// This is negative if the resident comes out ahead.
pub fn Terms.total_cost(self, year: Year, guesses: Guesses) -> Money {
  // Every cent that's paid, or that's lost in interest, is either a cost or comes back.
  claim result.units + @money_back(year, guesses).units
    == @entry_price.units + @charges_paid(year).units + @lost_interest(year, guesses.interest).units

  @departure_fee(year)
    + @charges_paid(year)
    + @lost_interest(year, guesses.interest)
    - @gain(year, guesses.value_change)
}

// The year in which the fee reaches its cap, or none if there's no fee.
pub fn Terms.year_of_cap(self) -> Int? {
  claim if result is some(year) {
    @fee_per_year.units * (year - 1) < @fee_cap.units <= @fee_per_year.units * year
  }

  claim (result is none) == (@fee_per_year == 0 or @fee_cap == 0)

  // Nobody is told that there's no fee, and then charged one.
  claim every year: Year {
    if result is none { @departure_fee(year) == 0 }
  }

  if @fee_per_year == 0 or @fee_cap == 0 { return none }
  @fee_cap.units.ceil_div(@fee_per_year.units)
}

// ## The sums as they're defined, in cents

// The monthly charge during a year.
spec fn charge_in(terms: Terms, year: Int) -> Int {
  claim result >= terms.monthly_charge.units
  claim if terms.charge_rise == 0 { result == terms.monthly_charge.units }

  if year <= 1 { return terms.monthly_charge.units }
  previous = charge_in(terms, year - 1)
  previous + previous * terms.charge_rise.units / 10_000
}

spec fn charges_after(terms: Terms, years: Int) -> Int {
  claim result >= 0
  claim if terms.charge_rise == 0 and years >= 0 {
    result == terms.monthly_charge.units * 12 * years
  }

  if years <= 0 { return 0 }
  charges_after(terms, years - 1) + 12 * charge_in(terms, years)
}

spec fn value_after(terms: Terms, change: ValueChange, years: Int) -> Int {
  claim if change >= 0 { result >= terms.entry_price.units }
  claim if change <= 0 { 0 <= result <= terms.entry_price.units }

  if years <= 0 { return terms.entry_price.units }
  previous = value_after(terms, change, years - 1)
  step = previous * change.units.abs() / 10_000
  if change >= 0 { previous + step } else { previous - step }
}

spec fn interest_after(terms: Terms, rate: Interest, years: Int) -> Int {
  claim result >= 0
  claim if rate == 0 { result == 0 }

  if years <= 0 { return 0 }
  earlier = interest_after(terms, rate, years - 1)
  tied_up = terms.entry_price.units + charges_after(terms, years - 1) + earlier
  earlier + tied_up * rate.units / 10_000
}

// ## What follows from them

pub proof fn plain_terms_are_just_the_fee_and_charges(terms: Terms, year: Year) {
  require terms.charge_rise == 0 and terms.value_share == 0

  spec (fee, charges) = (terms.departure_fee(year).units, terms.monthly_charge.units * 12 * year)
  claim terms.charges_paid(year).units == charges
  claim terms.total_cost(year, no_guesses).units == fee + charges
  claim terms.money_back(year, no_guesses).units == terms.entry_price.units - fee
}

// Guessing at interest never changes the money back, and nor does any guess if there's no share.
pub proof fn only_a_share_changes_the_money_back(terms: Terms, guesses: Guesses, year: Year) {
  claim if terms.value_share == 0 or guesses.value_change == 0 {
    terms.money_back(year, guesses).units
      == terms.entry_price.units - terms.departure_fee(year).units
  }
}

proof fn a_falling_value_keeps_falling(
  terms: Terms,
  change: ValueChange,
  earlier: Int,
  later: Int,
) {
  require change <= 0 and 0 <= earlier <= later
  claim value_after(terms, change, later) <= value_after(terms, change, earlier)

  if earlier < later {
    a_falling_value_keeps_falling(terms, change, earlier, later - 1)
  }
}

// Unless the resident shares in a rise in the home's value.
pub proof fn staying_longer_never_returns_more(
  terms: Terms,
  guesses: Guesses,
  earlier: Year,
  later: Year,
) {
  claim if earlier <= later and (terms.value_share == 0 or guesses.value_change <= 0) {
    terms.money_back(later, guesses) <= terms.money_back(earlier, guesses)
  }

  if earlier <= later and guesses.value_change <= 0 {
    a_falling_value_keeps_falling(terms, guesses.value_change, earlier, later)
  }
}
