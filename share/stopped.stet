// How the server stops a press that went by something out of date, and how the page knows such a
// refusal without reading its words.
import calls
import calls { CallError, RefusalBody }
import json

// `Seen.check_unchanged`, which offers use, gives this code too.
const code = "changed_elsewhere"

pub fn by_new_name(name: Str) -> CallError {
  calls.invalid(`That wasn't saved, because a colleague has changed the name. It's now {name}.`)
    .with_value("name", name)
    .with_code(code)
}

// Whether the refusal tells of a change, and gives this name. One about an offer gives none.
pub fn tells_of_change(refusal: CallError, name: Str?) -> Bool {
  refusal.code == code and name_in(refusal) == name
}

// On a page the refusal's own `template` is none, so this reads the one in the server's reply.
fn name_in(refusal: CallError) -> Text? {
  body = try json.try_decode<RefusalBody>(try refusal.reply)
  (_, name) = try body.template?.values.first()
  name
}

expect by_new_name(`{name} Hill`).message.ends_with(`It's now {name} Hill.`)
