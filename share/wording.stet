// How amounts and terms are put into words.
import ./terms { Hundredths, Money, Terms }

// Cents are only shown if there are some.
pub fn dollars(amount: Money) -> Text {
  require amount >= 0

  (whole, cents) = ((amount.units / 100).with_commas(), amount.units % 100)
  if cents == 0 { "${whole}" } else { "${whole}.{cents.zero_pad(2)}" }
}

pub fn total_cost(cost: Money) -> Text {
  if cost < 0 { "Ahead by {dollars(-cost)}" } else { dollars(cost) }
}

pub fn percent(share: Hundredths) -> Text {
  digits: Text = "{share}"
  "{digits.strip_suffix(".00") else digits.strip_suffix("0") else digits}%"
}

pub data Clause { key name: Text, value: Text }

// The terms as a buyer reads them, both on the page and in the copy that they're mailed.
pub fn clauses(terms: Terms) -> List<Clause> {
  var listed: List<Clause> = [
    Clause { name: "Entry price", value: dollars(terms.entry_price) },
    Clause { name: "Monthly charge", value: dollars(terms.monthly_charge) },
  ]

  if terms.charge_rise != 0 {
    listed.push(Clause { name: "Charge rises by", value: "{percent(terms.charge_rise)} a year" })
  }

  listed.append(fee_clauses(terms))
  if terms.value_share != 0 {
    value: Text = "{percent(terms.value_share)} of the home's gain or loss"
    listed.push(Clause { name: "Resident's share", value })
  }

  listed
}

fn fee_clauses(terms: Terms) -> List<Clause> {
  year = terms.year_of_cap() else return [Clause { name: "Departure fee", value: "None" }]
  [
    Clause { name: "Departure fee", value: "{percent(terms.fee_per_year)} of the price a year" },
    Clause {
      name: "Fee capped at",
      value: "{percent(terms.fee_cap)}, or {dollars(terms.highest_fee())}",
    },
    Clause { name: "Cap reached in", value: "Year {year}" },
  ]
}

expect dollars(1_234_567) == "$1,234,567" and dollars(612.05) == "$612.05" and dollars(0) == "$0"
expect percent(30) == "30%" and percent(2.5) == "2.5%" and percent(3.25) == "3.25%"
expect percent(-10) == "-10%" and percent(-0.5) == "-0.5%" and percent(0) == "0%"
expect total_cost(0) == "$0" and total_cost(-0.01) == "Ahead by $0.01"
