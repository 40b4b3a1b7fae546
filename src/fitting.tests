// What fits on a desk screen and on a phone, measured in Chromium.
import test_tabs { BoundingBox, BrowserTab, css }
import server/scenarios
import ../share/offer_details { Details }
import ../share/terms { Terms }
import ./main { play }
import ./village { classic, Sale }

with scenarios, test_tabs

const desk = 1280
const phone = 360

fn is_within(box: BoundingBox, width: Int) -> Bool {
  box.x >= 0.0 and box.x + box.width <= F64(width)
}

// ## The charts' labels

test "a change in a chart's last year leaves the lines' letters in view" {
  play(() => {
    terms = Terms { entry_price: 600_000, monthly_charge: 500, fee_per_year: 6, fee_cap: 32.9 }
    tab = Sale("meg", [classic, Details { ..classic, title: "Late", terms }]).buyer.open_tab("/")
    width = each(desk, phone)
    tab.resize(width, 800)
    expect tab.texts(css(".stretch small"))
      == ["Cheapest in years 1 to 14", "Cheapest in years 15 to 40"]
    expect tab.texts(css(".chart-total_cost .change-year")) == ["Year 15"]
    expect tab.texts(css(".chart-total_cost .line-end")) == ["A", "B"]

    boxes = tab.bounding_boxes(css(".change, .line-end .letter"))
    for i, box in boxes {
      expect is_within(box, width) and not boxes[..i].any(other => other.overlaps(box))
    }
  })
}
