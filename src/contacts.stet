// Writing cards, and tying each to the account that has its address.
import calls
import email { Email }
import server/backend { Tx }
import server/private_rows { Private }
import ./access
import ./state { Card, Contact, Note, Phone, State, UserName }

// What the secretary types on a card.
pub data Details {
  name: UserName,
  phone: Phone = "",
  email: Email? = none,
  note: Note = "",
  borrowed_before: Bool = false,
}

pub fn details_of(card: Card, contact: Contact) -> Details {
  Details {
    name: card.name,
    phone: contact.phone,
    email: contact.email,
    note: contact.note,
    borrowed_before: card.borrowed_before,
  }
}

// Returns the new card's id.
pub fn add_card(edit db: State, edit tx: Tx, details: Details) -> Text {
  id = tx.new_id()
  if db.cards.has(id) or db.contacts.has(id) { panic("a new id isn't in use") }
  write_card(edit db, tx, id, details)
  id
}

// Adds a card, or replaces what's on it.
pub fn write_card(edit db: State, tx: Tx, id: Str, details: Details) {
  var account_id: Text? = none
  if details.email is some(address) {
    if access.card_with_email(db, address) is some(other) and other != id {
      fail calls.invalid("Another card already has that address.", field: "email")
    }

    account_id = tx.members.by_name("{address}")?.id
  }

  if db.contacts.has(id) and not access.address_is(db, id, details.email) { db.end_links(id) }
  db.cards.put(id, Card {
    name: details.name,
    account_id,
    borrowed_before: details.borrowed_before,
  })

  db.contacts.put(id, Private(id, Contact {
    phone: details.phone,
    email: details.email,
    note: details.note,
  }))
}

// Gives a new account the card that was waiting for it, if there is one. An address is only ever
// confirmed by mail, so nobody can take another's card this way.
pub fn link_account(edit db: State, tx: Tx, account_id: Str) {
  account = tx.members.get(account_id) else panic("the account has just been added")
  address = Email.read(account.name) else return
  id = access.card_with_email(db, address) else return
  _ = db.cards.update(id, card => { card.account_id = card.account_id else account_id })
}

pub fn unlink_account(edit db: State, account_id: Str) {
  (id, _) = db.cards.find(it => it.account, account_id) else return
  _ = db.cards.update(id, card => { card.account_id = none })
}
