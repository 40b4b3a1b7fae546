// What fits on a desk screen and on a phone, measured in Chromium.
import test_tabs { BoundingBox, BrowserTab, css }
import server/scenarios
import ../share/offer_details { Details }
import ../share/terms { Percent, Terms }
import ./main { play }
import ./village { classic, gradual, Sale }

with scenarios, test_tabs

const desk = 1280
const phone = 360

fn is_within(box: BoundingBox, width: Int) -> Bool {
  box.x >= 0.0 and box.x + box.width <= F64(width)
}

// ## The charts' labels

test "a change in a chart's last year leaves the lines' letters in view" {
  play(() => {
    terms = Terms { entry_price: 600_000, monthly_charge: 500, fee_per_year: 6, fee_cap: 32.9 }
    tab = Sale("meg", [classic, Details { ..classic, title: "Late", terms }]).buyer.open_tab("/")
    width = each(desk, phone)
    tab.resize(width, 800)
    expect tab.texts(css(".stretch small"))
      == ["Cheapest in years 1 to 14", "Cheapest in years 15 to 40"]
    expect tab.texts(css(".chart-total_cost .change-year")) == ["Year 15"]
    expect tab.texts(css(".chart-total_cost .line-end")) == ["A", "B"]

    boxes = tab.bounding_boxes(css(".change, .line-end .letter"))
    for i, box in boxes {
      expect is_within(box, width) and not boxes[..i].any(other => other.overlaps(box))
    }
  })
}

// Offer A is the cheapest until `year`. From then on `winners` others tie, and share one label.
fn changing_in(year: Int, winners: Int) -> List<Details> {
  monthly = Terms { entry_price: 600_000, monthly_charge: 1_000, fee_per_year: 0, fee_cap: 0 }
  fee_cap = Percent(2 * year - 1)
  at_once = Terms { ..monthly, monthly_charge: 0, fee_per_year: fee_cap, fee_cap }
  List.filled_by(1 + winners, i => Details {
    ..classic,
    terms: if i == 0 { monthly } else { at_once },
  })
}

test "whenever the cheapest changes, its label is at that year and clear of the lines' letters" {
  set_time_limit(5m)
  play(() => {
    (year, winners) = (each(2, 8, 13, 14, 15, 20, 38, 40), each(1, 5))
    tab = Sale("meg", changing_in(year, winners)).buyer.open_tab("/")
    expect tab.texts(css(".change-year")) == ["Year {year}", "Year {year}"]
    for width in [desk, phone] {
      tab.resize(width, 800)
      for chart in [".chart-total_cost", ".chart-money_back"] {
        label = tab.bounding_box(css("{chart} .change"))
        ticks = tab.bounding_boxes(css("{chart} .year-tick"))

        // Other prices would put a letter at any height.
        for letter in tab.bounding_boxes(css("{chart} .line-end .letter")) {
          expect label.x + label.width <= letter.x
          expect is_within(letter, width) and not ticks.any(tick => tick.overlaps(letter))
        }

        plot = tab.bounding_box(css("{chart} .plot"))
        last = max(15, year.ceil_div(5) * 5)
        mark = plot.x + plot.width * F64(year - 1) / F64(last - 1)
        expect is_within(label, width) and label.x <= mark <= label.x + label.width + 1.0
      }
    }
  })
}

// ## Long names

test "a long offer name wraps on a phone" {
  play(() => {
    long = Details { ..classic, title: "Supercalifragilisticexpialidociousvillas" }
    tab = Sale("meg", [long, gradual]).buyer.open_tab("/")
    tab.resize(phone, 800)
    expect tab.texts(css(".stretch:last-child :is(small, strong)"))
      == ["Cheapest in years 9 to 40", "Supercalifragilisticexpialidociousvillas"]
    expect not tab.overflows_horizontally(css("html"))
    expect not tab.overflows_horizontally(css(".stretch, .stretch strong"))
    expect is_within(tab.bounding_box(css(".stretch:last-child strong")), phone)
  })
}
