// Keeps anyone from acting on an offer that has changed without their noticing.
import calls { CallError, Seen }
import ../../src/offers { Offer }

// An open page follows other people's changes, so what it shows may be newer than what was read.
// A press therefore sends the offer as it was when the view appeared. If that's out of date, the
// server refuses it and says so, and only then does the next press go by what's shown.
pub helper deciding_on(shown: Offer) {
  var known = shown
  var is_told = false

  pub fn act(call: fn(Seen<Offer>) fails CallError) {
    // allow(unchecked-edit): no refresh changes `known`.
    await call(Seen.of(@known)) catch e {
      @is_told = e.code == "changed_elsewhere"
      fail e
    }
  }

  // The refusal may bring a newer offer, which a task is given and a handler isn't.
  task catch_up {
    run while @is_told

    @known = shown
    @is_told = false
  }
}
