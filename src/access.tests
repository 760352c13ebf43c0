import calls { Edit, ExportCall, Seen }
import email { Email }
import server/access_test { Customer }
import server/scenarios { TestClient, anonymous }
import server/two_worlds
import ./account { joined, signed_in }
import ./cards
import ./club { Club, club_of_three, club_with_a_resting_member, day, details_for, notice_for }
import ./contacts { Details }
import ./inbox { Inbox }
import ./letters
import ./links
import ./main { play }
import ./moves { Move, Person, Side }
import ./offers { Offer }
import ./people { invited }
import ./renewals { Answer }
import ./state { Phone }
import ./waiting { Stake }
import ./seasons
import ./hut
import ./reset

// This fails if a user can see or change what's another's, or use what's only for staff. It finds
// each export by itself, so keep it when you replace the example. If the app is meant to share
// something, list that here.
test "each route keeps users apart" with scenarios {
  set_time_limit(5m)
  access_test.run(play_in_club, set_up_users, [
    :shared("/_calls/account/join"),
    :shared("/_calls/reset/*"),
    :shared_input("/_calls/links/*", "code"),
    :shared_reply("/_calls/seasons/current"),
    :shared_reply("/_calls/hut/in_season"),
  ])
}

// The test above lets a `:shared` route send anything. This one plays a scene twice, changing only
// a secret, and fails if any route then sends an outsider something different. Copy it for each
// thing that your app hides, such as a private title or a bid.
test "only staff can tell what a member's email address is" with scenarios {
  set_time_limit(5m)
  two_worlds.run(play, worlds => {
    (admin, (bo, _)) = (signed_in("admin"), invited("bo"))
    _ = worlds.secretly_either(
      owner: admin,
      outsiders: [bo, anonymous()],
      () => admin.post_call(Server.people.invite("Ann", "ann@example.com", :swimmer)),
      () => admin.post_call(Server.people.invite("Ann", "amy@example.com", :swimmer)),
    )
    club = Club(1, ["Ann"])
    for outsider in [bo, anonymous()] {
      try_every_write(outsider, club.id("Ann"), details_for("Ann"))
    }
  })
}

test "nobody but the secretary can tell what's in a note, or another's phone number or address"
    with scenarios {
  set_time_limit(5m)
  secret = each("note", "phone", "address")
  two_worlds.run(play, worlds => {
    (club, newcomer) = (club_with_a_resting_member(), invited("newcomer").0)
    club.accept("Pia", :winter)
    saved = club.card("Pia").details
    secrets = ["111", "222"].map(it => match secret {
      "note" => Details { ..saved, note: it }
      "phone" => Details { ..saved, phone: it }
      else => Details { ..saved, email: Email.read("{it}@example.com") }
    })

    outsiders = [
      joined("aino"),
      joined(if secret == "note" { "pia" } else { "olli" }),
      copy newcomer,
    ]
    secretly_rewrite(edit worlds, club, "Pia", secrets, outsiders)
    newcomer.send(Server.waiting.apply("111"))
    for outsider in outsiders { try_every_write(outsider, club.id("Pia"), secrets[0]) }
  })
}

// Aino has lent her peg to Olli, and Timo is waiting. Pia has handed this winter back.
test "someone who isn't on a peg can't tell anyone's name" with scenarios {
  set_time_limit(5m)
  name = each("Aino", "Olli", "Timo")
  two_worlds.run(play, worlds => {
    var club = club_with_a_resting_member()
    club.add_waiting(["Timo"])
    club.accept("Pia", :winter)
    club.secretary.send(Server.offers.hand_back(club.id("Pia"), 2026))
    club.accept("Olli", :winter)
    secrets = ["Ann", "Amy"].map(it => Details { ..details_for(name), name: it })
    outsiders = [joined("pia"), joined("sanna"), invited("newcomer").0]
    secretly_rewrite(edit worlds, club, name, secrets, outsiders)
    for outsider in outsiders { try_every_write(outsider, club.id(name), secrets[0]) }
  })
}

// Olli's peg is held for Eero, whose yes has to wait for a call to Aino.
test "no refusal about a hold tells a swimmer an applicant's name" with scenarios {
  set_time_limit(5m)
  name = each("Aino", "Eero")
  two_worlds.run(play, worlds => {
    club = club_of_three(leavers: ["Maija", "Olli"])
    club.ring("Eero", :permanent, :thinking)
    (asker, call) = if name == "Aino" {
      (joined("eero"), Server.offers.accept(club.offer("Eero", :permanent)))
    } else {
      (joined("olli"), club.choosing("Olli", :renew))
    }

    secrets = ["Ann", "Amy"].map(it => Details { ..details_for(name), name: it })
    outsiders = [copy asker, invited("newcomer").0]
    secretly_rewrite(edit worlds, club, name, secrets, outsiders)
    expect asker.post_call(call).status() == 400
    for outsider in outsiders { try_every_write(outsider, club.id(name), secrets[0]) }
  })
}

// Puts one of the two secrets on this person's card in each world.
fn secretly_rewrite(
  edit worlds: two_worlds.Worlds,
  club: Club,
  name: Str,
  secrets: [Details],
  outsiders: [TestClient],
) {
  (id, saved) = (club.id(name), club.card(name).details)
  _ = worlds.secretly_either(
    owner: club.secretary,
    outsiders: outsiders,
    () => club.secretary.post_call(Server.cards.update(id, Edit.of(saved, secrets[0]))),
    () => club.secretary.post_call(Server.cards.update(id, Edit.of(saved, secrets[1]))),
  )
}

// two_worlds can't make up the arguments of most writes. These aim at the card `id`, and `guess` is
// what's on it in one of the worlds.
fn try_every_write(outsider: TestClient, id: Str, guess: Details) {
  (notice, offer) = (notice_for("2027-03-02"), Offer { year: 2026, id, kind: :winter })
  stake = Stake { applied_on: day("2024-10-01") }
  from = Side { number: 1, member: Person { id, name: guess.name }, borrower: none }
  move = Move { year: 2026, from, to: Side { number: 2, member: none, borrower: none } }

  // If the card is their own, the writes will end its loan, so they look first.
  _ = outsider.post_call(Server.cards.mine())
  _ = outsider.post_call(Server.hut.in_season(none))
  _ = outsider.post_call(Server.moves.plan(id, 2))

  _ = outsider.post_call(Server.cards.update(id, Edit.of(guess, guess)))
  _ = outsider.post_call(Server.cards.set_phone(id, Edit<Phone>.of(guess.phone, "333")))
  _ = outsider.post_call(Server.renewals.add_member(guess))
  _ = outsider.post_call(Server.waiting.add_applicant(guess, stake.applied_on))
  _ = outsider.post_call(Server.seasons.update_notice(2026, Edit.of(notice, notice)))
  _ = outsider.post_call(Server.letters.send(2026))
  for call in [
    Server.hut.add_peg(2026),
    Server.hut.take_down(2026, 1, id),
    Server.letters.cancel_links(id),
    Server.links.choose(id, Seen.of(Answer { year: 2026, choice: :rest }), :renew),
    Server.moves.confirm(move),
    Server.offers.accept(offer),
    Server.offers.decline(offer),
    Server.offers.record_call(offer, :no_answer),
    Server.offers.undo_no(offer),
    Server.offers.hand_back(id, 2026),
    Server.renewals.choose(id, Seen.of(Answer { year: 2026, choice: :rest }), :renew),
    Server.reset.set_password("123456", "a-password"),
    Server.seasons.open_first(2026, 2, notice),
    Server.seasons.open_next(2027, notice),
    Server.waiting.add_again(id),
    Server.waiting.apply(guess.phone),
    Server.waiting.withdraw(id, Seen.of(stake)),
  ] {
    _ = outsider.post_call(call)
  }
}

// List what a lower role may use after `except`, so that a route that's added later is refused too.
const only_for_the_secretary = """
  /_calls/* except /_calls/account/* /_calls/reset/* /_calls/session /_calls/sign_out /_calls/live
  /_calls/seasons/current /_calls/cards/mine /_calls/cards/set_phone /_calls/renewals/choose
  /_calls/waiting/apply /_calls/waiting/withdraw /_calls/offers/accept /_calls/offers/decline
  /_calls/offers/hand_back /_calls/hut/in_season /_calls/links/*
  """

const only_for_admins = """
  /_calls/people/* except /_calls/people/list /_calls/people/invite /_calls/people/withdraw
  /_calls/people/set_disabled
  """

fn play_in_club(scene: fn()) {
  play(() => {
    _ = Club(20, [])
    scene()
  })
}

// This is called for each of two users, on one server. If the test can't make an export work, it
// prints a line to add here, and a release waits for that.
fn set_up_users(name: Str) -> Customer {
  (user, signed_out, admin) = (joined(name), joined("old-{name}"), signed_in("admin"))
  expect signed_out.post("/_calls/sign_out", "").status() == 204
  ((clerk, _), (leaver, leaver_id)) =
    (invited("clerk-{name}", :secretary), invited("left-{name}", :secretary))
  for (member, client) in [(Text(name), copy user), ("left-{name}", copy leaver)] {
    id = admin.send(Server.renewals.add_member(details_for(member)))
    client.send(
      Server.renewals.choose(id, Seen.of(Answer { year: 2026, choice: :undecided }), :rest)
    )
  }

  set_up_link("mailed-{name}", admin, user)
  Customer {
    people: [user, set_up_applicant("waiting-{name}", admin)],
    staff: [copy admin, copy clerk],  // They may see every user's data.
    staff_only: [only_for_the_secretary],
    refused: [(signed_out, "/_calls/account/my_name"), (clerk, only_for_admins)],
    leavers: [(leaver, admin.new_call(Server.people.set_disabled(leaver_id, true)))],
  }
}

// Has `holder` use the link of a member who has no account.
fn set_up_link(name: Str, admin: TestClient, holder: TestClient) {
  _ = admin.send(Server.renewals.add_member(details_for(name)))
  var inbox = Inbox()
  _ = admin.send(Server.letters.send(2026))
  code = inbox.collect().first_where(it => it.to == name)?.code() else never
  _ = holder.send(Server.links.page(code))
  holder.send(Server.links.choose(code, Seen.of(Answer { year: 2026, choice: :undecided }), :renew))
}

// Has someone make each call that's for those who are waiting.
fn set_up_applicant(name: Str, admin: TestClient) -> TestClient {
  applicant = joined(name)

  // The test adds applicants of its own after the first user, and the second has to be ahead of
  // them.
  applied_on = day(if name.contains(access_test.names[0]) { "1960-01-01" } else { "1950-01-01" })
  id = admin.send(Server.waiting.add_applicant(details_for(name), applied_on))

  offer = Offer { year: 2026, id, kind: :winter }
  admin.send(Server.offers.record_call(Offer { ..offer, kind: :permanent }, :declined))
  admin.send(Server.offers.record_call(offer, :no_answer))
  applicant.send(Server.offers.decline(offer))
  admin.send(Server.offers.undo_no(offer))
  admin.send(Server.offers.record_call(offer, :thinking))
  applicant.send(Server.offers.accept(offer))
  applicant.send(Server.offers.hand_back(id, 2026))

  applicant.send(Server.waiting.withdraw(id, Seen.of(Stake { applied_on })))
  applicant.send(Server.waiting.apply("040 1"))
  applicant.send(Server.waiting.withdraw(id, Seen.of(Stake { applied_on: day("2027-03-01") })))
  admin.send(Server.waiting.add_again(id))
  applicant
}
