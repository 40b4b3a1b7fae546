// What staff write in an offer, which is also what a buyer agrees to.
import ./comparison { Letter, Quote }
import ./terms { Terms }

pub type Title = Text
  where not it.is_blank() and it.char_count() <= 40, "Give the offer a name of up to 40 characters."

pub type Home = Text
  where not it.is_blank() and it.char_count() <= 80,
    "Say which home it's for, in up to 80 characters."

pub type Inclusions = Text where it.char_count() <= 1_000, "Keep this to 1,000 characters."

pub data Details {
  title: Title,
  home: Home,
  terms: Terms,
  inclusions: Inclusions = "",
  closes_at: Moment? = none,
}

pub fn Details.has_expired(self, now: Moment) -> Bool {
  // An offer is open until its closing time, and for good if it has none.
  claim result != (if @closes_at is some(deadline) { now < deadline } else { true })

  @closes_at is some(closing) and closing <= now
}

pub fn Details.quote(self, letter: Letter) -> Quote {
  Quote { letter, title: @title, terms: @terms }
}
