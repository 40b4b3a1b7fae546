// Four kinds of contract that a village might offer for one home. Other tests use them too.
pub const classic = Terms {
  entry_price: 600_000,
  monthly_charge: 600,
  fee_per_year: 5,
  fee_cap: 30,
}

pub const gradual = Terms {
  entry_price: 650_000,
  monthly_charge: 700,
  fee_per_year: 3,
  fee_cap: 36,
}

pub const low_entry = Terms {
  entry_price: 450_000,
  monthly_charge: 950,
  fee_per_year: 8,
  fee_cap: 24,
}

pub const shared = Terms {
  entry_price: 600_000,
  monthly_charge: 600,
  fee_per_year: 6,
  fee_cap: 36,
  charge_rise: 3,
  value_share: 50,
}

pub const dearest = Terms {
  entry_price: 100_000_000,
  monthly_charge: 100_000,
  fee_per_year: 100,
  fee_cap: 100,
  charge_rise: 10,
  value_share: 100,
}

test "the fee grows each year, and stops at its cap" {
  expect classic.departure_fee(1) == 30_000 and classic.departure_fee(5) == 150_000
  expect classic.departure_fee(each(6, 7, 40)) == 180_000
  expect classic.year_of_cap() == 6
}

test "the last step up to the cap may be a short one" {
  terms = Terms { ..classic, fee_per_year: 7 }
  expect terms.departure_fee(4) == 168_000 and terms.departure_fee(5) == 180_000
  expect terms.year_of_cap() == 5
}

test "a stay costs its fee and its charges, and the rest of the price comes back" {
  expect gradual.charges_paid(6) == 50_400
  expect gradual.total_cost(6, no_guesses) == 167_400
  expect gradual.money_back(6, no_guesses) == 533_000
}

test "each year's charge rises on the year before's, less any fraction of a cent" {
  rising = Terms { ..classic, charge_rise: 3 }
  expect rising.charges_paid(1) == 7_200
  for (year, monthly) in [(2, Money(618)), (3, 636.54), (4, 655.63), (5, 675.29)] {
    expect rising.charges_paid(year) - rising.charges_paid(year - 1) == monthly * 12
  }

  expect rising.charges_paid(3) == 22_254.48 and rising.total_cost(3, no_guesses) == 112_254.48
  expect rising.money_back(3, no_guesses) == classic.money_back(3, no_guesses)
}

test "a fraction of a cent goes to the resident" {
  terms = Terms { ..classic, entry_price: 999.99, fee_per_year: 3.25 }
  expect terms.departure_fee(1) == 32.49  // It's 32.499675 exactly.
}

test "a fee may be nothing, or the whole price" {
  no_fee = Terms { ..classic, fee_per_year: 0 }
  expect no_fee.money_back(40, no_guesses) == 600_000 and no_fee.year_of_cap() is none

  steady = Terms { ..dearest, charge_rise: 0, value_share: 0 }
  expect steady.money_back(1, no_guesses) == 0 and steady.total_cost(40, no_guesses) == 148_000_000
}

// ## With guesses

// The money back and the total cost.
fn outcome(terms: Terms, year: Year, guesses: Guesses) -> (Money, Money) {
  (terms.money_back(year, guesses), terms.total_cost(year, guesses))
}

test "a gain adds to the money back and comes off the cost, if the offer shares it" {
  expect outcome(shared, 3, no_guesses) == (492_000, 130_254.48)

  rising = Guesses { value_change: 4 }
  expect shared.home_value(3, 4) == 674_918.40 and shared.gain(3, 4) == 37_459.20
  expect outcome(shared, 3, rising) == (529_459.20, 92_795.28)
  expect outcome(classic, 3, rising) == (510_000, 111_600)
}

test "a gain can return more than the entry price, and leave the cost below zero" {
  expect shared.departure_fee(12) == 216_000 and shared.gain(12, 8) == 455_450.99
  expect outcome(shared, 12, Guesses { value_change: 8 }) == (839_450.99, -137_272.07)
}

test "a loss takes no more than the departure fee leaves" {
  falling = Guesses { value_change: -10 }
  expect shared.gain(3, -10) == -81_300 and outcome(shared, 3, falling) == (410_700, 211_554.48)

  whole = Terms { ..shared, value_share: 100 }
  expect whole.money_back(9, falling) == 16_452.30
  expect whole.departure_fee(10) == 216_000 and whole.gain(10, -10) == -384_000
  expect outcome(whole, 10, falling) == (0, 682_537.56)
}

test "a fall in value and a loss each drop their fraction of a cent" {
  terms = Terms { ..shared, entry_price: 999.99 }
  expect terms.home_value(1, -10) == 900  // It falls by 99.999 exactly.
  expect terms.gain(1, -10) == -49.99     // Half of 99.99 is 49.995.
}

test "lost interest is on the price, and on earlier years' charges and interest" {
  expect classic.lost_interest(1, 4) == 24_000 and classic.lost_interest(2, 4) == 49_248

  saving = Guesses { interest: 4 }
  expect outcome(classic, 6, saving) == (420_000, 386_948.82)
  expect outcome(gradual, 6, saving) == (533_000, 345_174.34)
  expect outcome(low_entry, 6, saving) == (342_000, 303_009.47)
}

test "the largest offer and guesses are worked out to the cent" {
  expect outcome(dearest, 40, Guesses { value_change: 10, interest: 10 })
    == (4_425_925_556.15, 2_074_949_061.04)
}
