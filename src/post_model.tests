// Plays the letters, links and receipts over several winters, beside the plain book. After each
// step, just the mail that NOTES.md calls for has to have gone, and just the right links have to
// work. This must never call the server's code to find out which those are.
import calls { Seen }
import random
import time
import server/scenarios { anonymous, move_clock, set_peer }
import ../share/winters { winter_name }
import ./inbox { Inbox }
import ./letters { LetterStatus }
import ./links
import ./main { play }
import ./model { Both, Deed, Step, draw_steps }
import ./peg { Choice }
import ./plain_book { PlainBook }
import ./renewals { Answer }

with scenarios

type Event = in_book(Deed) | send | by_link(Choice) | cancel | move | drop_address | next_day

const events: List<Event> = List.filled(4, Event.send)
  + List.filled(4, Event.in_book(:yes))
  + List.filled(3, Event.by_link(:rest))
  + List.filled(3, Event.by_link(:leave))
  + [
    :by_link(:renew), :by_link(:renew), :cancel, :move, :move, :drop_address, :next_day, :next_day,
    :in_book(:choose(:rest)), :in_book(:choose(:undecided)), :in_book(:missed_call),
    :in_book(:hand_back), :in_book(:come_back), :in_book(:take_down), :in_book(:add_peg),
    :in_book(:next_season), :in_book(:tick(true)), :in_book(:move_to(1)), :in_book(:move_to(3)),
    :in_book(:move_to(5)),
  ]

test "the mail and the links agree with a plain book over many winters" (seed: u64) {
  set_time_limit(2m)
  play(() => {
    var office = Office { both: Both(), inbox: Inbox() }, dice = random.new(seed)
    for name in office.both.club.ids.keys() { office.addresses[name] = name.lower_ascii() }
    for _ in 0..50 {
      office.play_out(events[dice.below(events.size)], u8(dice.below(256)))
    }
  })
}

// Here members answer, move, lose their pegs and come back for others.
const comings_and_goings: List<Deed> = List.filled(4, Deed.choose(:leave))
  + List.filled(4, Deed.yes)
  + [
    :choose(:rest), :choose(:renew), :come_back, :come_back, :come_back, :withdraw, :take_down,
    :take_down, :add_peg, :move_to(1), :move_to(2), :move_to(3), :move_to(4), :move_to(5),
  ]

// A receipt that has yet to go. It follows its member's peg for as long as that `is_theirs`.
data Unsent { member: Text, number: Int, is_theirs: Bool = true }

test "after an outage, each receipt has the last number that its peg had while it was theirs" (
  seed: u64,
) {
  set_time_limit(2m)
  steps = draw_steps(seed, comings_and_goings)
  play(() => {
    var both = Both(), unsent = List<Unsent>(), inbox = Inbox()
    both.club.go_to_may()
    set_peer("smtp", :down)
    for at, step in steps {
      before = copy both.book
      if at == 60 { expect both.opens_next_season() } else { both.take_step(step) }
      hooks = if both.book.year == before.year { copy both.book.hooks } else { [] }
      for edit receipt in unsent {
        hook = hooks.first_where(it => receipt.is_theirs and it.member == receipt.member)
        receipt.is_theirs = hook is not none
        receipt.number = hook?.number else receipt.number
      }

      for hook in hooks {
        member = hook.member else continue
        was = before.hooks.first_where(it => it.member == member) else continue
        if (hook.choice, hook.was_lent) != (was.choice, was.was_lent) {
          unsent.push(Unsent { member, number: hook.number })
        }
      }
    }

    set_peer("smtp", :ok)
    expect inbox.collect(after: 30m).map(mail => (mail.to, number_in(mail.text)))
      == unsent.sorted_by(it => it.member[..]).map(it => (it.member.lower_ascii(), it.number))
  })
}

fn number_in(text: Str) -> Int {
  text.cut_text(" peg ").1?.cut(' ').0.to_int() else panic("this mail names no peg")
}

data Link { code: Text, member: Text, sent_on: time.Date, is_dead: Bool = false }

// `addresses` has the part before the @, by name.
data Office { both: Both, inbox: Inbox, addresses: Map<Text, Text> = Map(), links: List<Link> = [] }

fn Office.play_out(edit self, event: Event, pick: u8) {
  (before, everyone) = (copy @both.book, @both.club.ids.keys())
  name = everyone[pick % everyone.size]
  match event {
    :in_book(deed) => @both.take_step(Step { deed, pick })
    :send => @send_letters()
    :by_link(choice) => @answer_by_link(pick, choice)
    :cancel => {
      @both.club.secretary.send(Server.letters.cancel_links(@both.club.id(name)))
      @kill_links(name)
    }
    :move => {
      address: Text = "{name.lower_ascii()}{if pick < 128 { "" } else { ".moved" }}"
      @both.club.set_address(name, "{address}@example.com")
      if @addresses.get(name) != address { @kill_links(name) }
      @addresses[name] = address
    }
    :drop_address => {
      @both.club.set_address(name, "")
      _ = @addresses.swap_remove(name)
      @kill_links(name)
    }
    :next_day => move_clock(24h)
  }

  for member in before.members() {
    if @both.book.year != before.year or not @both.book.members().has(member) {
      @kill_links(member)
    }
  }

  expect @inbox.subjects(after: 1s) == @receipts_since(before)
  @compare()
}

fn Office.kill_links(edit self, name: Str) {
  for edit link in @links {
    if link.member == name { link.is_dead = true }
  }
}

fn Office.silent(self) -> List<Text> {
  @both.book.hooks.filter(hook => hook.choice is :undecided).filter_map(hook => hook.member)
}

fn Office.last_letter_to(self, name: Str) -> time.Date? {
  @links.last_where(link => link.member == name and not link.is_dead)?.sent_on
}

fn Office.send_letters(edit self) {
  today = @both.today()
  due = @silent().filter(name => @addresses.has(name) and @last_letter_to(name) != today)
  plan = @both.club.secretary.send(Server.letters.plan())
  expect plan.letters == due.size
    and plan.no_address == @silent().filter(it => not @addresses.has(it))
  expect @both.club.send_letters(@both.book.year) == due.size
  arrived = @inbox.collect(after: 1s)
  expect arrived.size == due.size
  for member in due {
    letter = arrived.first_where(it => @addresses.get(member) == it.to) else never
    expect letter.subject.contains(winter_name(@both.book.year))
    expect @both.club.ids.keys().filter(name => letter.text.contains(name)) == [member]
    @links.push(Link { code: letter.code(), member, sent_on: today })
  }
}

// Most answers are by one of the latest links, and the rest are by any.
fn Office.answer_by_link(edit self, pick: u8, choice: Choice) {
  if @links.is_empty() { return }
  link =
    copy @links[@links.size - 1 - pick % if pick < 192 { min(4, @links.size) } else { @links.size }]
  was = @both.book.hooks.first_where(hook => hook.member == link.member)?.choice else :undecided
  seen = Seen.of(Answer { year: @both.book.year, choice: was })
  status = anonymous().post_call(Server.links.choose(link.code, seen, choice)).status()
  expect status
    == if link.is_dead { 404 } else if @both.book.choose(link.member, choice) { 200 } else { 400 }
  @both.compare()
}

fn Office.receipts_since(self, before: PlainBook) -> List<Text> {
  if @both.book.year != before.year { return [] }
  winter = winter_name(before.year)
  @both.book.hooks.filter_map(hook => {
    was = try before.hooks.first_where(it => it.member == hook.member)
    to = try @addresses.get(try hook.member)
    if hook.was_lent != was.was_lent { return "{to}: Peg {hook.number} is lent for {winter}" }
    if hook.choice == was.choice { return none }
    words = ["No answer yet", "Renew", "Rest for a winter", "Leave the club"][Int(hook.choice)]
    some("{to}: Your answer for {winter}: {words}")
  })
}

fn Office.compare(self) {
  for link in @links {
    hook = if link.is_dead {
      none
    } else {
      @both.book.hooks.first_where(it => it.member == link.member)
    }

    page = anonymous().send(Server.links.page(link.code))
    expect page.map(it => (it.name, it.place.peg, it.place.choice))
      == hook.map(it => (link.member, it.number, it.choice))
  }

  expect @both.club.to_chase() == @silent().map(name => (Text(name), @status_of(name)))
}

fn Office.status_of(self, name: Str) -> LetterStatus {
  if not @addresses.has(name) { return :no_address }
  :sent(@last_letter_to(name) else return :no_letter)
}
