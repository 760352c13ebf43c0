// Proves that no query, link or mail tells a swimmer what they may not see. Each function asks,
// changes a secret, and asks again. Nothing calls them, and `stet prove` proves them.
import time
import server/backend { Now, User }
import server/private_rows { Private }
import ./access
import ./account
import ./cards { CardPage }
import ./hut { Hut }
import ./links { LinkPage }
import ./mails
import ./peg { Peg }
import ./seasons { Calendar }
import ./state { Card, Contact, Note, PegKey, Receipt, State, UserName }

// The queries that read the book and need an account but not `Staff`. Add a case for each new one.
pub type Question = my_name | calendar | my_card | hut(year: Int?)

type Reply = name(Text) | calendar(Calendar) | card(CardPage?) | hut(Hut) | link(LinkPage?)
type Outcome<E> = replied(Reply) | refused(E)

fn reply_to(db: State, user: User, now: Now, question: Question) -> Reply {
  match question {
    :my_name => :name(account.my_name(user, db))
    :calendar => :calendar(seasons.current(user, now, db))
    :my_card => :card(cards.mine(user, db))
    :hut(year) => :hut(hut.in_season(user, db, year))
  }
}

// A refusal could give a secret away too.
fn outcome<E>(ask: fn() -> Reply fails E) -> Outcome<E> {
  :replied(ask() catch refusal { return :refused(refusal) })
}

// A contact has a phone number, an address and the secretary's note.
pub fn hides_others_contacts(
  edit db: State,
  user: User,
  now: Now,
  question: Question,
  id: Text,
  contact: Contact,
) -> ProofOnly<Bool> fails nothing {
  claim result

  if user.role >= 1 or db.cards.get(id)?.account_id == user.id { return proof_only(true) }
  before = outcome(() => reply_to(db, user, now, question))
  db.contacts.put(id, Private(id, contact))
  after = outcome(() => reply_to(db, user, now, question))
  proof_only(identical(before, after))
}

// The secretary's note is hidden even from the person whom it's about.
pub fn hides_own_note(
  edit db: State,
  user: User,
  now: Now,
  question: Question,
  id: Text,
  note: Note,
) -> ProofOnly<Bool> fails nothing {
  claim result

  if user.role >= 1 { return proof_only(true) }
  own = access.contact(db, user, id) catch _ { return proof_only(true) }
  before = outcome(() => reply_to(db, user, now, question))
  db.contacts.put(id, Private(id, Contact { ..copy own, note }))
  own_after = access.contact(db, user, id) catch _ { return proof_only(false) }
  prove identical(own_after, own)
  after = outcome(() => reply_to(db, user, now, question))
  prove if question is :my_card { identical(before, after) }
  proof_only(identical(before, after))
}

// Someone who isn't on a peg this season learns no name but their own.
pub fn hides_names(
  edit db: State,
  user: User,
  now: Now,
  question: Question,
  id: Text,
  name: UserName,
) -> ProofOnly<Bool> fails nothing {
  claim result

  card = db.cards.get(id) else return proof_only(true)
  if user.role >= 1 or card.account_id == user.id or is_on_a_peg(db, user) {
    return proof_only(true)
  }

  before = outcome(() => reply_to(db, user, now, question))
  (own, sees_names) = (access.own_card_id(db, user), access.may_see_names(db, user))
  prove own != id and not sees_names
  rename(edit db, id, card, name)
  (own_after, sees_names_after) = (access.own_card_id(db, user), access.may_see_names(db, user))
  prove own_after == own and not sees_names_after
  after = outcome(() => reply_to(db, user, now, question))
  prove if question is :hut(_) { identical(before, after) }
  prove if question is :my_card { identical(before, after) }
  proof_only(identical(before, after))
}

// Not even those who use the hut learn the name of someone who isn't on a peg this season.
pub fn hides_applicants_names(
  edit db: State,
  user: User,
  now: Now,
  question: Question,
  id: Text,
  name: UserName,
) -> ProofOnly<Bool> fails nothing {
  claim result

  card = db.cards.get(id) else return proof_only(true)
  is_in_the_hut = db.current_pegs().any(((_, peg)) => peg.holder == id or peg.borrower == id)
  if user.role >= 1 or card.account_id == user.id or is_in_the_hut { return proof_only(true) }
  before = outcome(() => reply_to(db, user, now, question))
  (own, sees_names) = (access.own_card_id(db, user), access.may_see_names(db, user))
  rename(edit db, id, card, name)
  (own_after, sees_names_after) = (access.own_card_id(db, user), access.may_see_names(db, user))
  prove own != id and own_after == own and sees_names_after == sees_names
  prove every number: Int {
    if db.pegs.row((db.year(), number)) is some(peg) { peg.holder != id and peg.borrower != id }
  }

  pegs = db.pegs.all().under(db.year()).to_list()
  prove every i in 0..pegs.size { pegs[i].1.holder != id and pegs[i].1.borrower != id }
  if own is some(own_id) {
    (held, borrowed) = (db.held_peg(own_id), db.borrowed_peg(own_id))
    prove held?.1.borrower != id and borrowed?.1.holder != id
  }

  after = outcome(() => reply_to(db, user, now, question))
  prove if question is :hut(_) { identical(before, after) }
  prove if question is :my_card { identical(before, after) }
  proof_only(identical(before, after))
}

// A link's page shows nothing of any contact, even its own member's, whoever is signed in.
pub fn link_hides_contacts(
  edit db: State,
  user: User?,
  other_user: User?,
  now: Now,
  code: Text,
  id: Text,
  contact: Contact,
) -> ProofOnly<Bool> fails nothing {
  claim result

  before = outcome(() => Reply.link(links.page(user, now, db, code)))
  db.contacts.put(id, Private(id, contact))
  after = outcome(() => Reply.link(links.page(other_user, now, db, code)))
  proof_only(identical(before, after))
}

// A link and its letter name nobody but the member whom they were written for, not even a borrower.
pub fn link_hides_names(
  edit db: State,
  user: User?,
  now: Now,
  site_url: Href,
  code: Text,
  today: time.Date,
  id: Text,
  name: UserName,
) -> ProofOnly<Bool> fails nothing {
  claim result

  card = db.cards.get(id) else return proof_only(true)
  if db.letters.get(state.letter_key(code))?.card_id == id { return proof_only(true) }
  before = (
    outcome(() => Reply.link(links.page(user, now, db, code))),
    mails.letter(db, site_url, code, today),
  )
  rename(edit db, id, card, name)
  after = (
    outcome(() => Reply.link(links.page(user, now, db, code))),
    mails.letter(db, site_url, code, today),
  )
  proof_only(identical(before, after))
}

pub fn receipt_hides_names(
  edit db: State,
  member: Text,
  receipt: Receipt,
  id: Text,
  name: UserName,
) -> ProofOnly<Bool> fails nothing {
  claim result

  card = db.cards.get(id) else return proof_only(true)
  if id == member { return proof_only(true) }
  before = mails.receipt(db, member, receipt)
  rename(edit db, id, card, name)
  proof_only(identical(before, mails.receipt(db, member, receipt)))
}

// Mail goes to the address on its member's card, and takes nothing else from any contact.
pub fn mail_goes_by_the_card(
  edit db: State,
  site_url: Href,
  code: Text,
  today: time.Date,
  receipt: Receipt,
  member: Text,
  own: Contact,
  id: Text,
  contact: Contact,
) -> ProofOnly<Bool> fails nothing {
  claim result

  is_theirs = db.letters.get(state.letter_key(code))?.card_id == member
  if id == member and contact.email != own.email { return proof_only(true) }
  db.contacts.put(member, Private(member, own))
  (letter, news) = (mails.letter(db, site_url, code, today), mails.receipt(db, member, receipt))
  db.contacts.put(id, Private(id, contact))
  (letter_after, news_after) =
    (mails.letter(db, site_url, code, today), mails.receipt(db, member, receipt))
  proof_only(
    news?.to == own.email
      and news_after == news
      and (not is_theirs
        or (letter_after == letter and (letter is none or letter?.to == own.email)))
  )
}

// Offers read the tick on each card, but not its name.
fn rename(edit db: State, id: Str, card: Card, name: UserName) {
  proved require db.cards.row(id) == card
  claim identical(db.offers(), old db.offers())
  claim every key: PegKey {
    every kept: Peg {
      identical(db.with_peg(key, kept).offers(), old db.with_peg(key, kept).offers())
    }
  }

  spec was = db
  db.cards.put(id, Card { ..card, name })
  prove every key: PegKey {
    every kept: Peg {
      identical(db.with_peg(key, kept).offers(), was.with_peg(key, kept).offers())
    }
  } by {
    same_offers(db.with_peg(key, kept), was.with_peg(key, kept))
  }
}

proof fn same_offers(db: State, other: State) {
  require identical(db.season, other.season) and identical(db.pegs, other.pegs)
  require identical(db.tickets, other.tickets) and identical(db.loans, other.loans)
  require identical(db.phone_calls, other.phone_calls)
  require every id: Text { db.borrowed_before(id) == other.borrowed_before(id) }
  claim identical(db.offers(), other.offers())
}

// This doesn't call `may_see_names`, or a slip there would change the rule too.
fn is_on_a_peg(db: State, user: User) -> Bool {
  db.current_pegs().any(((_, peg)) => {
    (peg.holder is some(id) and db.cards.get(id)?.account_id == user.id)
      or (peg.borrower is some(id) and db.cards.get(id)?.account_id == user.id)
  })
}
