// Four kinds of contract that a village might offer for one home. Other tests use them too.
pub const classic = Terms {
  entry_price: 600_000,
  monthly_charge: 600,
  fee_per_year: 5,
  fee_cap: 30,
}

pub const gradual = Terms {
  entry_price: 650_000,
  monthly_charge: 700,
  fee_per_year: 3,
  fee_cap: 36,
}

pub const low_entry = Terms {
  entry_price: 450_000,
  monthly_charge: 950,
  fee_per_year: 8,
  fee_cap: 24,
}

pub const shared = Terms {
  entry_price: 600_000,
  monthly_charge: 600,
  fee_per_year: 6,
  fee_cap: 36,
  charge_rise: 3,
  value_share: 50,
}

test "the fee grows each year, and stops at its cap" {
  expect classic.departure_fee(1) == 30_000 and classic.departure_fee(5) == 150_000
  expect classic.departure_fee(each(6, 7, 40)) == 180_000
  expect classic.year_of_cap() == 6
}

test "the last step up to the cap may be a short one" {
  terms = Terms { ..classic, fee_per_year: 7 }
  expect terms.departure_fee(4) == 168_000 and terms.departure_fee(5) == 180_000
  expect terms.year_of_cap() == 5
}

test "a stay costs its fee and its charges, and the rest of the price comes back" {
  expect gradual.charges_paid(6) == 50_400
  expect gradual.total_cost(6) == 167_400
  expect gradual.money_back(6) == 533_000
}

test "each year's charge rises on the year before's, less any fraction of a cent" {
  rising = Terms { ..classic, charge_rise: 3 }
  expect rising.charges_paid(1) == 7_200
  for (year, monthly) in [(2, Money(618)), (3, 636.54), (4, 655.63), (5, 675.29)] {
    expect rising.charges_paid(year) - rising.charges_paid(year - 1) == monthly * 12
  }

  expect rising.charges_paid(3) == 22_254.48 and rising.total_cost(3) == 112_254.48
  expect rising.money_back(3) == classic.money_back(3)
}

test "a fraction of a cent goes to the resident" {
  terms = Terms { ..classic, entry_price: 999.99, fee_per_year: 3.25 }
  expect terms.departure_fee(1) == 32.49  // It's 32.499675 exactly.
}

test "a fee may be nothing, or the whole price" {
  no_fee = Terms { ..classic, fee_per_year: 0 }
  expect no_fee.money_back(40) == 600_000 and no_fee.year_of_cap() is none

  dearest = Terms {
    entry_price: 100_000_000,
    monthly_charge: 100_000,
    fee_per_year: 100,
    fee_cap: 100,
  }

  expect dearest.money_back(1) == 0 and dearest.total_cost(40) == 148_000_000
}
