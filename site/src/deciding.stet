// Keeps anyone from acting on an offer or a name that has changed without their noticing.
import calls { CallError, Seen }
import ../../share/stopped

// An open page follows other people's changes, so what it shows may be newer than what was read.
// A press therefore sends the value as it was when the view appeared. If that's out of date, the
// server refuses it and says so, and only then does the next press go by what's shown.
//
// A refusal that had to be sent again comes with whatever has changed meanwhile. So if the server's
// refusal gives the new name, pass the one that's shown as `name`, and no other counts as told.
pub helper deciding_on<T: Owned + Copy + Equal>(shown: T, name: Str? = none) {
  var known = shown
  var refusal: CallError? = none

  // This stays true if the change is undone. The server can tell that from an offer's
  // `changed_at`, but for a name it has to be sent this.
  pub var has_untold_change = false

  pub fn act(call: fn(Seen<T>) fails CallError) {
    // allow(unchecked-edit): `known` only changes once a refusal has told of the new value.
    await call(Seen.of(@known)) catch e {
      @refusal = e
      fail e
    }
  }

  // The refusal may bring a newer value, which a task is given and a handler isn't.
  task catch_up {
    restart on shown, @refusal

    if @refusal is some(latest) and stopped.tells_of_change(latest, name) {
      @known = shown
      @refusal = none
      @has_untold_change = false
    } else if shown != @known {
      @has_untold_change = true
    }
  }
}
