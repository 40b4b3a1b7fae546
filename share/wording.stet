// How amounts and terms are put into words.
import ./terms { Money, Percent, Terms }

// Cents are only shown if there are some.
pub fn dollars(amount: Money) -> Text {
  require amount >= 0

  (whole, cents) = ((amount.units / 100).with_commas(), amount.units % 100)
  if cents == 0 { "${whole}" } else { "${whole}.{cents.zero_pad(2)}" }
}

fn percent(share: Percent) -> Text {
  digits: Text = "{share}"
  "{digits.strip_suffix(".00") else digits.strip_suffix("0") else digits}%"
}

pub fn fee_growth(terms: Terms) -> Text {
  if terms.year_of_cap() is not none {
    "{percent(terms.fee_per_year)} of the price a year"
  } else {
    "None"
  }
}

pub fn fee_cap(terms: Terms) -> Text {
  "{percent(terms.fee_cap)}, or {dollars(terms.highest_fee())}"
}

expect dollars(1_234_567) == "$1,234,567" and dollars(612.05) == "$612.05" and dollars(0) == "$0"
expect percent(30) == "30%" and percent(2.5) == "2.5%" and percent(3.25) == "3.25%"
