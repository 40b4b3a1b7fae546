// What people do on a page, and what happens to it, in the scenes of more than one feature.
import test_tabs { BrowserTab, css }
import server/scenarios { becomes_true, wait }

// ## Sessions and outages

pub fn sign_in_by_form(tab: BrowserTab, login: Str, password: Str) {
  tab.type("Email", "{login}@example.com")
  tab.type("Password", password)
  tab.click("Sign in")
}

pub fn sign_in_again(tab: BrowserTab, login: Str) {
  expect becomes_true(1m, () => tab.is_visible("Your session has ended."))
  sign_in_by_form(tab, login, "a-password")
}

// The last wait is for the page to catch up.
pub fn in_an_outage(tab: BrowserTab, length: Duration, meanwhile: fn()) {
  tab.set_network(:offline)
  meanwhile()
  wait(length)
  tab.set_network(:ok)
  wait(10s)
}

// ## Comparing and accepting

pub const change_slider = "Yearly change in the home's value"
pub const interest_slider = "Yearly interest the money could earn"

// The year and the two guesses that a page is set to.
pub fn settings_of(tab: BrowserTab) -> List<Text> { tab.texts(css(".pickers strong")) }

// Clicks a chart at `fraction` of the way across.
pub fn click_chart(tab: BrowserTab, measure: Str, fraction: F64) {
  plot = css(".chart-{measure} .plot")
  box = tab.bounding_box(plot)
  tab.point_at(plot, box.width * fraction, box.height / 2.0)
  tab.pointer_down()
  tab.pointer_up()
}

// Opens the Accept dialog and ticks its box, so that the next press counts.
pub fn begin_accepting(tab: BrowserTab, letter: Str) {
  tab.click("Accept offer {letter}…")
  tab.click("Accept this offer")  // This does nothing until the box is ticked.
  tab.click("I understand that this can't be undone")
}
