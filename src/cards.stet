// One person's card, as they or the secretary see it.
import calls { Edit }
import fields
import server/backend { Staff, Tx, User }
import ./access
import ./contacts { Details, details_of, write_card }
import ./renewals { Place }
import ./state { Phone, State }
import ./waiting { Wait }

pub data CardPage { id: Text, details: Details, has_account: Bool, place: Place?, wait: Wait? }

export query mine(user: User, db: State) -> CardPage? {
  page_of(db, user, try access.own_card_id(db, user))
}

export query one(staff: Staff, db: State, id: Text) -> CardPage {
  page_of(db, User.of_staff(staff), id)
}

fn page_of(db: State, user: User, id: Str) -> CardPage {
  card = access.card(db, user, id)
  CardPage {
    id,
    details: details_of(card, access.contact(db, user, id)),
    has_account: card.account_id is not none,
    place: renewals.place_of(db, id),
    wait: waiting.wait_of(db, user, id),
  }
}

pub data FormerRow { key id: Text, name: Text, phone: Text }
pub FormerRow is fields.Fields

// The people who are neither members nor waiting.
export query former(staff: Staff, db: State) -> List<FormerRow> {
  ids = db.cards.all().keys().filter(id => db.held_peg(id) is none and not db.tickets.has(id))
  ids.map(id => FormerRow {
    id,
    name: db.name_on(id),
    phone: access.contact(db, User.of_staff(staff), id).phone,
  })
}

export mutation update(
  staff: Staff,
  edit db: State,
  edit tx: Tx,
  id: Text,
  change: Edit<Details>,
) -> Details {
  user = User.of_staff(staff)
  write_card(edit db, tx, id, change.over(saved_details(db, user, id)))
  saved_details(db, user, id)
}

fn saved_details(db: State, user: User, id: Str) -> Details {
  details_of(access.card(db, user, id), access.contact(db, user, id))
}

export mutation set_phone(user: User, edit db: State, id: Text, change: Edit<Phone>) -> Phone {
  phone = change.over(access.contact(db, user, id).phone)
  access.set_phone(edit db, user, id, phone)
  phone
}
