// Helpers for scenes, which set up a club through the calls that the page would make.
import calls { Edit, ExportCall, Seen }
import email { Email }
import time
import server/scenarios { TestClient, move_clock }
import ./account { signed_in }
import ./call_sheet
import ./cards { CardPage }
import ./contacts { Details }
import ./hut
import ./letters { LetterStatus }
import ./moves { Move }
import ./offers { Offer }
import ./peg { Choice }
import ./renewals { Answer }
import ./seasons { Notice }
import ./state { Outcome }
import ./turns { Kind }
import ./waiting

pub fn day(text: Str) -> time.Date { time.Date.parse(text) else never }

pub fn notice_for(reply_by: Str) -> Notice { Notice { reply_by: day(reply_by), message: "" } }

// The address is the one that `joined(name)` signs up with.
pub fn details_for(name: Str) -> Details {
  Details { name, phone: "040 123 4567", email: Email.read("{name}@example.com") }
}

// The secretary, and the ids of the cards that they've added, by name.
pub data Club { secretary: TestClient, ids: Map<Text, Text> = Map() }

// Starts the book in 2026–27. The members get the pegs from 1 on.
pub fn Club.new(peg_count: Int, members: [Str]) -> Club {
  var club = Club { secretary: signed_in("admin") }
  club.secretary.send(Server.seasons.open_first(2026, peg_count, notice_for("2027-03-02")))
  for name in members {
    club.ids[name] = club.secretary.send(Server.renewals.add_member(details_for(name)))
  }

  club
}

pub fn Club.id(self, name: Str) -> Text { @ids.get(name) else panic("they have no card") }

pub fn Club.card(self, name: Str) -> CardPage { @secretary.send(Server.cards.one(@id(name))) }

// The call that makes a member's choice, from a screen that's up to date now.
pub fn Club.choosing(self, name: Str, choice: Choice) -> ExportCall<()> {
  place = @card(name).place else panic("they aren't a member")
  Server.renewals.choose(
    @id(name),
    Seen.of(Answer { year: place.year, choice: place.choice }),
    choice,
  )
}

pub fn Club.choose(self, name: Str, choice: Choice) { @secretary.send(@choosing(name, choice)) }

// Puts people on the waiting list, in this order.
pub fn Club.add_waiting(edit self, names: [Str], since: Str = "2024-10-01") {
  for name in names {
    @ids[name] = @secretary.send(Server.waiting.add_applicant(details_for(name), day(since)))
  }
}

// Ticks or unticks "Borrowed before this book".
pub fn Club.tick(self, name: Str, borrowed_before: Bool) {
  @rewrite(name, saved => Details { ..saved, borrowed_before })
}

// An empty address removes the one that's there.
pub fn Club.set_address(self, name: Str, address: Str) {
  @rewrite(name, saved => Details { ..saved, email: Email.read(address) })
}

pub fn Club.rewrite(self, name: Str, change: fn(Details) -> Details) {
  saved = @card(name).details
  _ = @secretary.send(Server.cards.update(@id(name), Edit.of(saved, change(saved))))
}

pub fn Club.line(self) -> List<Text> { @secretary.send(Server.waiting.list()).map(row => row.name) }

pub fn Club.offer(self, name: Str, kind: Kind, year: Int = 2026) -> Offer {
  Offer { year, id: @id(name), kind }
}

pub fn Club.accept(self, name: Str, kind: Kind, year: Int = 2026) {
  @secretary.send(Server.offers.accept(@offer(name, kind, year)))
}

pub fn Club.ring(self, name: Str, kind: Kind, outcome: Outcome) {
  @secretary.send(Server.offers.record_call(@offer(name, kind), outcome))
}

pub fn Club.plan_move(self, name: Str, number: Int) -> Move {
  @secretary.send(Server.moves.plan(@id(name), number))
}

pub fn Club.move(self, name: Str, number: Int) {
  @secretary.send(Server.moves.confirm(@plan_move(name, number)))
}

// Takes a peg down, from a screen that's up to date now.
pub fn Club.take_down(self, number: Int) {
  pegs = @secretary.send(Server.hut.in_season(2026)).pegs
  holder_id = pegs.first_where(peg => peg.number == number)?.holder_id
  @secretary.send(Server.hut.take_down(2026, number, holder_id))
}

// The member on each peg, or "" for an empty one.
pub fn Club.wall(self, year: Int = 2026) -> List<Text> {
  @secretary.send(Server.hut.in_season(year)).pegs.map(peg => peg.holder else "")
}

// Aino is resting on peg 1, Eero hasn't answered for peg 2, and Pia, Olli and Sanna are waiting.
pub fn club_with_a_resting_member() -> Club {
  var club = Club(2, ["Aino", "Eero"])
  club.add_waiting(["Pia", "Olli", "Sanna"])
  club.choose("Aino", :rest)
  club
}

// Maija, Olli and Riitta have pegs 1 to 3, and Aino, Eero and Pia are waiting.
pub fn club_of_three(leavers: [Str] = []) -> Club {
  var club = Club(3, ["Maija", "Olli", "Riitta"])
  club.add_waiting(["Aino", "Eero", "Pia"])
  for name in leavers { club.choose(name, :leave) }
  club
}

// Maija, Olli, Riitta and Seppo have pegs 1 to 4, and Aino and Eero are waiting. Seppo has no
// address.
pub fn club_of_four() -> Club {
  var club = Club(4, ["Maija", "Olli", "Riitta", "Seppo"])
  club.add_waiting(["Aino", "Eero"])
  club.set_address("Seppo", "")
  club
}

// Maija, Olli, Riitta and Seppo have pegs 1 to 4, peg 5 is empty, and nobody is waiting.
pub fn club_with_an_empty_peg() -> Club { Club(5, ["Maija", "Olli", "Riitta", "Seppo"]) }

// Returns how many were written.
pub fn Club.send_letters(self, year: Int = 2026) -> Int {
  @secretary.send(Server.letters.send(year))
}

// What "Members to chase" shows.
pub fn Club.to_chase(self) -> List<(Text, LetterStatus)> {
  @secretary.send(Server.call_sheet.current()).silent.map(member => (member.name, member.letter))
}

// The names on the call sheet for one kind of place, from the top.
pub fn Club.due(self, kind: Kind) -> List<Text> {
  sheet = @secretary.send(Server.call_sheet.current())
  sheet.due.filter(call => call.offer.kind == kind).map(call => call.name)
}

// Moves the clock on or back from when a scene starts, so call it only once.
pub fn Club.go_to(edit self, moment: Str) {
  scene_start = time.parse("2027-03-01T09:00:00Z") else never
  move_clock((time.parse(moment) else never) - scene_start)
  @secretary = signed_in("admin")
}

// From then on, opening 2027–28 may end a loan.
pub fn Club.go_to_may(edit self) { @go_to("2027-05-01T09:00:00Z") }

pub fn Club.open_next_season(self) {
  @secretary.send(Server.seasons.open_next(2027, notice_for("2027-09-15")))
}
