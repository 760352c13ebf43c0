// The secretary's list of whom to ring.
import time
import server/backend { Now, Staff, User }
import ./access
import ./letters { LetterStatus }
import ./offers { Offer }
import ./state { Outcome, State }
import ./turns { FreePlaces, Kind }

pub data LastCall { outcome: Outcome, tries: Int, at: Moment }

pub data Call {
  offer: Offer,
  name: Text,
  phone: Text,
  note: Text,
  position: Int,
  applied_on: time.Date,
  winters_borrowed: Int,
  borrowed_before: Bool,
  last: LastCall?,
}

pub data SilentMember {
  key id: Text,
  name: Text,
  phone: Text,
  year: Int,
  peg: Int,
  letter: LetterStatus,
}

pub data CallSheet {
  free: FreePlaces,
  due: List<Call> = [],
  said_no: List<Call> = [],
  silent: List<SilentMember>,
}

export query current(staff: Staff, now: Now, db: State) -> CallSheet {
  (user, offered) = (User.of_staff(staff), db.offers())
  var sheet = CallSheet { free: db.free_places(), silent: silent_members(db, user, now) }
  for index, (id, ticket) in db.waiting_line() {
    contact = access.contact(db, user, id)
    for kind in Kind.all {
      call = Call {
        offer: Offer { year: db.year(), id, kind },
        name: db.name_on(id),
        phone: contact.phone,
        note: contact.note,
        position: index + 1,
        applied_on: ticket.applied_on,
        winters_borrowed: db.winters_borrowed(id),
        borrowed_before: db.borrowed_before(id),
        last: db.last_call(id, kind)
          .map(it => LastCall { outcome: it.outcome, tries: it.tries, at: it.at }),
      }

      if offered.get(id) == kind { sheet.due.push(call) }
      if db.has_said_no(id, kind) { sheet.said_no.push(call) }
    }
  }

  // The secretary rings from the top, and a place can go before they reach the bottom.
  sheet.due.sort_by(
    call => (call.offer.kind is :winter and db.candidate(call.offer.id).has_borrowed, call.position)
  )
  sheet
}

fn silent_members(db: State, user: User, now: Moment) -> List<SilentMember> {
  db.silent_members().map(((id, peg)) => SilentMember {
    id,
    name: db.name_on(id),
    phone: access.contact(db, user, id).phone,
    year: db.year(),
    peg,
    letter: letters.status_of(db, id, now),
  })
}
