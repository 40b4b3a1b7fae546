// What the server saves, and the rules that it follows. Rows are held in memory, and each change is
// synced to a log on disk before the reply is sent.
import server/members
import server/private_rows { Private }
import server/saved_state
import server/store
import ../share/comparison { Letter }
import ../share/offer_details { Details }
import ../share/terms { Guesses, no_guesses, Year }
import ./names
import ./permissions
import ./roles { Role }
import ./rules

// A form shows the message that follows each `where`.
pub type UserName = Text
  where not it.is_blank() and it.char_count() <= 100, "Enter a name of up to 100 characters."

// A prospective resident.
pub data Buyer { email: Text, added_at: Moment }

// An offer gets a letter when it's sent to the buyer. Without one it's a draft, which only staff
// see.
pub data Offer { details: Details, letter: Letter? = none, changed_at: Moment }

// The buyer's id, and then the offer's.
pub type OfferKey = (Text, Text)

pub data OfferIndexes { letter: store.Index<(Text, Int)> }

pub OfferIndexes is store.Indexes<OfferKey, Offer> {
  fn add_keys(edit self, key: OfferKey, offer: Offer) {
    if offer.letter is some(letter) { @letter.add_unique((key.0, Int(letter))) }
  }
}

// An accepted offer. It has its own copy of the details.
pub data Contract { offer_id: Text, letter: Letter, details: Details, accepted_at: Moment }

// A buyer's permission for someone to look. The name is the one that the buyer calls them by.
pub data Relative { name: UserName, email: Text, since: Moment }

// The buyer's id, and then the relative's.
pub type RelativeKey = (Text, Text)

pub data RelativeIndexes { relative: store.Index<Text> }

pub RelativeIndexes is store.Indexes<RelativeKey, Relative> {
  fn add_keys(edit self, key: RelativeKey, _relative: Relative) { @relative.add(key.1) }
}

pub type Relatives = store.Table<RelativeKey, Relative, store.InMemory, RelativeIndexes>

// The last link to choose a password that an invitee was sent.
pub data Link { sender_id: Text, sent_at: Moment }

pub type Note = Text where it.char_count() <= 200, "Keep the note to 200 characters."

pub data Stay { year: Year, note: Note, guesses: Guesses = no_guesses }

pub type State {
  // By user id. Show these to others, and not email addresses.
  pub names: store.Table<Text, UserName> = store.Table(),
  // The ids of the accounts that are disabled, since a query can't read the accounts themselves.
  pub disabled: store.Table<Text, ()> = store.Table(),
  pub buyers: store.Table<Text, Buyer> = store.Table(),  // by user id
  pub offers: store.Table<OfferKey, Offer, store.InMemory, OfferIndexes> = store.Table(),
  // By the buyer's id, so nobody can have two.
  pub contracts: store.Table<Text, Contract> = store.Table(),
  // By the buyer's id. Only some contracts have a row here, for the reason in names.stet.
  pub contract_names: store.Table<Text, UserName> = store.Table(),
  pub relatives: Relatives = store.Table(),
  pub links: store.Table<Text, Link> = store.Table(),  // by the invitee's id
  // By the buyer's id. Any code can read a key, so the years and guesses are only inside the
  // private row.
  pub stays: store.Table<Text, Private<List<Stay>>> = store.Table(),
}

pub State is store.Tables

pub const database = saved_state.Database<State>.new()

// Users sign in with an email address that they've shown is theirs. Their session is in a cookie.
pub const store_options: saved_state.Options = saved_state.Options {
  members: members.Options {
    token_transport: :cookie,
    names: :confirmed_emails,
    // So that an admin who leaves can be removed by another. Any admin can then demote or disable
    // the rest.
    top_role: Role.admin.rank(),
  },
}

pub State is saved_state.Stored {
  keeps_members = true
  keeps_jobs = true
  staff_role = Role.staff.rank()  // The lowest rank for an export that takes `Staff`.

  // Joining the staff ends a relative's permissions, whichever route gave them the role.
  fn add_to_change(_before: State, edit after: State, edit tx: saved_state.Tx) {
    ids = tx.members.new_roles().map(given => copy given.id)
    permissions.end_staff_permissions(edit after.relatives, tx, ids)
  }

  // This runs after every change, whichever mutation or job made it. If a rule is broken,
  // nothing is saved.
  fn rules(before: State, after: State, edit tx: saved_state.Tx) {
    // A new table won't compile until it's listed here, as a reminder to give it a rule.
    State {
      names: _,
      disabled: _,
      buyers: _,
      offers: _,
      contracts: _,
      contract_names: _,
      relatives: _,
      links: _,
      stays: _,
    } = after

    kept_names = tx.keeps_rule(
      "only staff change someone else's name",
      rules.names_are_respected(before, after, tx),
    )
    proved require kept_names

    kept_buyers_names = tx.keeps_rule(
      "only staff change a buyer's name, and never their own",
      rules.only_staff_rename_buyers(before, after, tx),
    )
    proved require kept_buyers_names

    kept_disabled = tx.keeps_rule(
      "someone is only listed as disabled, or taken off that list, as their account says",
      rules.disabled_follows_accounts(before, after, tx),
    )
    proved require kept_disabled

    kept_buyers = tx.keeps_rule(
      "only staff add or remove a buyer",
      rules.only_staff_add_buyers(before, after, tx),
    )
    proved require kept_buyers

    kept_offers = tx.keeps_rule(
      "only staff prepare offers, and never for themselves",
      rules.only_staff_prepare_offers(before, after, tx),
    )
    proved require kept_offers

    kept_settled = tx.keeps_rule(
      "a buyer's offers don't change once they've accepted one",
      rules.accepting_settles_offers(before, after),
    )
    proved require kept_settled

    kept_forever = tx.keeps_rule(
      "an accepted offer keeps its terms forever",
      rules.contracts_never_change(before, after),
    )
    proved require kept_forever

    kept_resident = tx.keeps_rule(
      "a buyer who has a contract is never removed",
      rules.contracts_keep_their_buyers(before, after),
    )
    proved require kept_resident

    kept_signature = tx.keeps_rule(
      "a contract keeps the name of who accepted it",
      names.contracts_keep_their_names(before, after),
    )
    proved require kept_signature

    kept_consent =
      tx.keeps_rule("only the buyer can accept", rules.only_the_buyer_accepts(before, after, tx))
    proved require kept_consent

    kept_terms = tx.keeps_rule(
      "a contract has the terms of an offer that was open",
      rules.contracts_copy_open_offers(before, after, tx),
    )
    proved require kept_terms

    kept_sharing = tx.keeps_rule(
      "only the buyer decides who can look",
      rules.only_the_buyer_shares(before, after, tx),
    )
    proved require kept_sharing

    kept_ending = tx.keeps_rule(
      "joining the staff ends all of a relative's permissions",
      rules.joining_the_staff_ends_permissions(after, tx),
    )
    proved require kept_ending

    tx.guard_rule(
      "nobody on the staff is given a permission",
      rules.staff_get_no_permissions(before, after, tx),
    )

    kept_stays = tx.keeps_rule(
      "only the buyer changes their saved stays",
      rules.only_the_buyer_saves_stays(before, after, tx),
    )
    proved require kept_stays
  }
}
