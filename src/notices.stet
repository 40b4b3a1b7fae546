// Mail that tells someone what has happened. A notice is queued in the change that it reports, so
// it's only sent if that change is saved.
import error
import json { Json }
import smtp
import server/backend { Tx }
import server/jobs
import server/mail
import ../share/offer_details { Details }
import ../share/wording
import ./mail_settings { Mailer }
import ./state { database, State }

// Each notice ends with a link to this buyer's offers.
data Notice { buyer_id: Text, to: Text, subject: Text, text: Text }

Notice is Json { is_saved = true }

data Notices {}

Notices is jobs.Queue {
  name = "notices"
  Value = Notice
}

pub fn offer_sent(db: State, edit tx: Tx, buyer_id: Str, details: Details) {
  text: Text = "The sales team has sent you an offer for {details.home}, called {details.title}."
  tell_buyer(db, edit tx, buyer_id, "You have a new offer", text)
}

// This gives the buyer a copy of the terms that doesn't depend on the village's server.
pub fn offer_accepted(db: State, edit tx: Tx, buyer_id: Str, details: Details) {
  lines = wording.clauses(details.terms).map(clause => Text("{clause.name}: {clause.value}"))
  text: Text = """
    You've accepted {details.title}, for {details.home}. Please keep this copy of its terms.

    {lines.join("\n")}

    {details.inclusions}
    """
  tell_buyer(db, edit tx, buyer_id, "The terms that you accepted", text.trim())
}

pub fn name_changed(db: State, edit tx: Tx, buyer_id: Str, old_name: Str, new_name: Str) {
  text: Text = """
    The sales team has changed the name that we have for you.

    Old name: {old_name}
    New name: {new_name}
    """
  tell_buyer(db, edit tx, buyer_id, "We've changed your name", text)
}

pub fn relative_invited(edit tx: Tx, buyer_name: Str, to: Str) {
  text: Text = """
    {buyer_name} has invited you to look at their offers from a retirement village.
    If you're new here, a separate email has a link to choose your password.
    """
  queue(edit tx, Notice { buyer_id: tx.user_id, to, subject: "Would you take a look?", text })
}

fn tell_buyer(db: State, edit tx: Tx, buyer_id: Str, subject: Str, text: Str) {
  buyer = db.buyers.get(buyer_id) else panic("not a buyer")
  queue(edit tx, Notice { buyer_id, to: buyer.email, subject, text })
}

fn queue(edit tx: Tx, notice: Notice) { Notices {}.add(edit tx, notice.buyer_id, notice) }

// Sends the notices until the server stops. account_mail logs what's wrong with the settings.
pub fn send_all() {
  (mailer, site_url) = (mail_settings.mailer(), mail_settings.site_url()) catch _ { return }
  Notices {}.run_calls(database, :one_peer, job => send(mailer, site_url, job))
}

fn send(mailer: Mailer, site_url: Href, job: jobs.Job<Notice>) {
  Notice { buyer_id, to, subject, text } = job.value
  address = smtp.Address.parse_international(to) else fail jobs.give_up(error.other("bad address"))
  link: Href = "{site_url}/offers/{buyer_id}"
  message = smtp.Mail {
    sender: smtp.Mailbox { name: "", address: mailer.sender },
    to: [smtp.Mailbox { name: "", address }],
    subject,
    text: "{text}\n\n{link}\n",
  }

  jobs.require_sent(mail.try_send_smtp(mailer.relay, job.idempotency_key, message))
}
