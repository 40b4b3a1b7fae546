// The mail that the server has sent, for scenes to wait for and read.
import server/scenarios { Checkpoint, becomes_true, checkpoint, last_as_reply, wait }

// Mail goes within half a minute. The other half shows that no more is coming.
pub fn wait_for_mail() {
  wait(30s)
  overdue = checkpoint()
  wait(30s)
  expect overdue.outgoing_calls("MAIL").is_empty()
}

// A checkpoint that no earlier mail can come after.
pub fn mail_checkpoint() -> Checkpoint {
  wait_for_mail()
  checkpoint()
}

// The text of each mail, or with `to`, of each that went to that login's address.
pub fn mail_since(since: Checkpoint, to: Str? = none) -> List<Text> {
  wait_for_mail()
  sent_since(since, to).map(mail => copy mail.body)
}

// The code in the newest link to choose a password that they've been sent. This returns as soon as
// there is one.
pub fn mailed_code(login: Str, since: Checkpoint) -> Text {
  expect becomes_true(20s, () => not links_since(since, login).is_empty())
  code_in(last_as_reply(links_since(since, login)).body)
}

pub fn code_in(mail: Str) -> Text { mail.lines()[0].cut('#').1 else panic("it has no link") }

fn links_since(since: Checkpoint, login: Str) -> List<scenarios.OutgoingCall> {
  sent_since(since, login).filter(mail => mail.contains("/reset#"))
}

fn sent_since(since: Checkpoint, to: Str?) -> List<scenarios.OutgoingCall> {
  login = to else return since.outgoing_calls("MAIL")
  since.outgoing_calls("MAIL {login.lower_ascii()}@example.com")
}
