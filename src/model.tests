// Plays several winters on both the server and a plain book, and compares them after every step.
// The server has to accept just the steps that the book does.
import calls { ExportCall, Seen }
import random
import test_tabs { css }
import time
import server/scenarios { move_clock, wait }
import ./account { signed_in }
import ./club { Club, day, details_for, notice_for }
import ./main { play }
import ./peg { Choice }
import ./plain_book { Hook, PlainBook }
import ./renewals { Answer }
import ./state { Outcome }
import ./turns { Kind }
import ./waiting { Stake }
import ./seasons
import ./offers
import ./hut
import ./call_sheet
import ./moves

with scenarios

// A step that's `astray` is for anyone at all, and is mostly refused. Any other is for someone whom
// it suits, such as one who has an offer.
pub data Step { deed: Deed, pick: u8, is_astray: Bool = false }

pub type Deed =
  | choose(Choice)
  | yes
  | no
  | missed_call
  | undo_no
  | hand_back
  | withdraw
  | come_back
  | apply(years_ago: u8)
  | apply_now
  | tick(Bool)
  | add_peg
  | take_down
  | move_to(Int)
  | next_season
  | set_clock_back

// Resting and saying yes come up most, so that there are soon past borrowers on the list.
const deeds: List<Deed> = List.filled(6, Deed.choose(:rest)) + List.filled(6, Deed.yes) + [
  :choose(:leave), :choose(:renew), :choose(:undecided), :no, :no, :missed_call, :undo_no,
  :hand_back, :withdraw, :come_back, :come_back, :apply(0), :apply(2), :apply(9), :apply_now,
  :add_peg, :take_down, :next_season, :next_season, :set_clock_back, :tick(true), :tick(true),
  :tick(false), :move_to(1), :move_to(2), :move_to(4), :move_to(5),
]

pub fn draw_steps(seed: u64, mix: [Deed]) -> List<Step> {
  var dice = random.new(seed)
  List.filled_by(80, _ => Step {
    deed: mix[dice.below(mix.size)],
    pick: u8(dice.below(256)),
    is_astray: dice.below(5) == 0,
  })
}

test "the server agrees with a plain book over many winters" (seed: u64) {
  set_time_limit(2m)
  steps = draw_steps(seed, deeds)
  play(() => {
    var both = Both()
    for step in steps { both.take_step(step) }
    for year, hooks in both.book.past { both.compare_hut(year, hooks) }
  })
}

// Here members keep leaving and changing their minds while the secretary rings round.
const wavering: List<Deed> = List.filled(6, Deed.choose(:leave))
  + List.filled(6, Deed.missed_call)
  + [
    :choose(:renew), :choose(:renew), :choose(:rest), :choose(:rest), :choose(:undecided), :yes,
    :yes,
    :yes, :no, :undo_no, :hand_back, :withdraw, :come_back, :come_back, :apply(9), :apply_now,
    :add_peg, :take_down, :move_to(1), :move_to(5),
  ]

test "someone who has been rung only loses a permanent offer by their own act or the secretary's" (
  seed: u64,
) {
  set_time_limit(2m)
  steps = draw_steps(seed, wavering)
  play(() => {
    var both = Both()
    for step in steps {
      (actor, _) = both.target_of(step)
      sheet = both.club.secretary.send(Server.call_sheet.current())
      both.take_step(step)
      if step.deed is :undo_no | :apply(_) | :take_down { continue }
      still_due = both.club.due(:permanent)
      for call in sheet.due {
        if call.offer.kind is :winter or call.last is none { continue }
        has_answered = call.name == actor and step.deed is :yes | :no | :withdraw
        expect has_answered or still_due.has(call.name)
      }
    }
  })
}

// Here people say no, withdraw and come back, in any order, and the secretary keeps undoing.
const second_thoughts: List<Deed> = List.filled(5, Deed.missed_call)
  + List.filled(3, Deed.no)
  + List.filled(3, Deed.undo_no)
  + [
    :choose(:leave), :choose(:leave), :choose(:rest), :choose(:rest), :choose(:renew), :withdraw,
    :withdraw, :come_back, :come_back, :come_back, :yes,
  ]

test "a no that's undone at once leaves the call sheet and every hold as they were" (seed: u64) {
  set_time_limit(2m)
  steps = draw_steps(seed, second_thoughts)
  play(() => {
    var both = Both()
    for step in steps {
      both.take_step(step)
      sheet = both.club.secretary.send(Server.call_sheet.current())
      if sheet.due.is_empty() { continue }
      offer = sheet.due[step.pick % sheet.due.size].offer
      no = if step.is_astray { Outcome.passed_over } else { Outcome.declined }
      both.club.secretary.send(Server.offers.record_call(offer, no))
      both.club.secretary.send(Server.offers.undo_no(offer))
      expect both.club.secretary.send(Server.call_sheet.current()) == sheet
      both.compare()
    }
  })
}

// Here pegs keep falling free and changing hands.
const reshuffling: List<Deed> = List.filled(4, Deed.choose(:leave)) + [
  :choose(:rest), :choose(:renew), :yes, :yes, :hand_back, :come_back, :add_peg, :add_peg,
  :take_down, :move_to(1), :move_to(1), :move_to(2), :move_to(2), :move_to(3), :move_to(4),
]

test "a peg is only taken down in the hands that the secretary saw, whatever happens meanwhile" (
  seed: u64,
) with test_tabs {
  set_time_limit(2m)
  steps = draw_steps(seed, reshuffling)
  play(() => {
    var both = Both()
    tab = both.club.secretary.open_tab("/hut")
    for meanwhile in steps.chunks(4) {
      wait(5s)
      seen = both.book.hooks.first_where(hook => hook.is_free())
      if seen is some(hook) { tab.click("Take down peg {hook.number}") }
      for step in meanwhile { both.take_step(step) }
      was = seen else continue
      wait(5s)
      tab.click("Take it down")
      found = both.book.hooks.first_where(hook => hook.number == was.number)
      has_changed_hands = found is some(hook) and hook.member != was.member
      is_down = not has_changed_hands and both.book.take_down(was.number)
      both.compare()
      told = tab.texts(css("[role=alert]")).join("")
      expect told.is_empty() == is_down and told.contains("changed hands") == has_changed_hands
      if not is_down { tab.click("Dismiss") }
    }
  })
}

// The answers here were worked out by hand, so they check the plain book too.
test "a winter goes round the first-timers, and then back to whoever has waited longest" {
  play(() => {
    var both = Both(), borrowers = List<Text>()
    for _ in 0..6 {
      both.take_step(Step { deed: :choose(:rest), pick: 0 })
      both.take_step(Step { deed: :yes, pick: 0 })
      borrowers.extend(both.book.borrowers())
      both.take_step(Step { deed: :next_season, pick: 0 })
    }

    expect borrowers == ["Pia", "Olli", "Sanna", "Timo", "Pia", "Pia"]
    expect both.club.line() == ["Pia", "Olli", "Sanna", "Timo"]
    expect both.club.card("Aino").place?.peg == 1
  })
}

pub data Both { club: Club, book: PlainBook }

pub fn Both.new() -> Both {
  (members, waiting) = (["Aino", "Eero", "Ilta", "Jussi"], ["Pia", "Olli", "Sanna", "Timo"])
  var club = Club(members.size, members), book = PlainBook { year: 2026 }
  club.add_waiting(waiting, since: "2025-01-01")
  for at, member in members { book.hooks.push(Hook { number: at + 1, member }) }
  for name in waiting { expect book.join(name, day("2025-01-01")) }
  Both { club, book }
}

pub fn Both.take_step(edit self, step: Step) {
  wait(1s)
  (name, kind) = @target_of(step)
  (id, year, offer) = (@club.id(name), @book.year, @club.offer(name, kind, @book.year))
  today = @today()
  match step.deed {
    :choose(choice) => {
      was = @book.hooks.first_where(hook => hook.member == name)?.choice else :undecided
      choosing = Server.renewals.choose(id, Seen.of(Answer { year, choice: was }), choice)
      expect @accepts(choosing) == @book.choose(name, choice)
    }
    :yes => expect @accepts(Server.offers.accept(offer)) == @book.say_yes(name, kind)
    :no => {
      passing_over = Server.offers.record_call(offer, :passed_over)
      saying_no = if step.pick < 128 { Server.offers.decline(offer) } else { passing_over }
      expect @accepts(saying_no) == @book.say_no(name, kind)
    }
    :missed_call => {
      outcome = if step.pick < 128 { Outcome.no_answer } else { Outcome.thinking }
      expect @accepts(Server.offers.record_call(offer, outcome))
        == @book.leave_open(name, kind, outcome)
    }
    :undo_no => expect @accepts(Server.offers.undo_no(offer)) == @book.undo_no(name, kind)
    :hand_back => expect @accepts(Server.offers.hand_back(id, year)) == @book.hand_back(name)
    :withdraw => {
      applied_on = @book.line.first_where(it => it.0 == name)?.1 else today
      stake = Stake { applied_on, is_borrowing: @book.borrowers().has(name) }
      expect @accepts(Server.waiting.withdraw(id, Seen.of(stake))) == @book.withdraw(name)
    }
    :come_back => expect @accepts(Server.waiting.add_again(id)) == @book.join_now(name, today)
    :apply(years_ago) => {
      (newcomer, since) = ("New{@club.ids.size}", "{today.year - years_ago}-01-01")
      @club.add_waiting([newcomer], since: since)
      expect @book.join(newcomer, day(since))
    }
    :apply_now => {
      newcomer = "New{@club.ids.size}"
      @club.add_waiting([newcomer], since: "{today}")
      expect @book.join_now(newcomer, today)
    }
    :tick(is_ticked) => {
      @club.tick(name, is_ticked)
      @book.tick(name, is_ticked)
    }
    :add_peg => {
      expect @accepts(Server.hut.add_peg(year))
      @book.add_hook()
    }
    :take_down => {
      number = 1 + step.pick % (@book.hooks.size + 1)
      holder_id =
        @book.hooks.first_where(hook => hook.number == number)?.member.map(it => @club.id(it))
      expect @accepts(Server.hut.take_down(year, number, holder_id)) == @book.take_down(number)
    }
    :move_to(number) => expect @moves(name, number) == @book.move(name, number)
    :next_season => {
      // If it's too early, the secretary tries again on the first day that has to work.
      if not @opens_next_season() {
        @go_to(day("{year + 1}-05-01"))
        expect @opens_next_season()
      }

      @go_to(day("{year + 2}-{opening_days[step.pick % opening_days.size]}"))
    }
    :set_clock_back => move_clock(-scenarios.day)
  }

  @compare()
}

// The days of the year on which the secretary may try to open a season.
const opening_days: List<Text> = ["03-01", "01-01", "04-30", "05-01", "09-15", "12-31"]

pub fn Both.opens_next_season(edit self) -> Bool {
  today = @today()
  is_open = @accepts(Server.seasons.open_next(@book.year + 1, notice_for("{today}")))
  expect is_open == @book.turn_the_page(today)
  is_open
}

fn Both.moves(self, name: Str, number: Int) -> Bool {
  move = @club.plan_move(name, number) catch refusal {
    expect refusal.kind is :invalid
    return false
  }

  @accepts(Server.moves.confirm(move))
}

pub fn Both.today(self) -> time.Date { @club.secretary.send(Server.seasons.current()).today }

fn Both.go_to(edit self, later: time.Date) {
  move_clock(later.start_of_day() - @today().start_of_day())
  @club.secretary = signed_in("admin")
}

fn Both.target_of(self, step: Step) -> (Text, Kind) {
  everyone = @club.ids.keys()
  suited = match step.deed {
    :yes | :no | :missed_call => @book.offers()
    :undo_no => @book.noes
    :choose(_) | :move_to(_) => with_either_kind(@book.members())
    :hand_back => with_either_kind(@book.borrowers())
    :withdraw | :tick(_) => with_either_kind(@book.waiting())
    else => with_either_kind(everyone.filter(it => not (@book.members() + @book.waiting()).has(it)))
  }

  targets = if step.is_astray or suited.is_empty() { with_either_kind(everyone) } else { suited }
  targets[step.pick % targets.size]
}

fn with_either_kind(names: [Text]) -> List<(Text, Kind)> {
  names.flat_map(name => Kind.all.map(kind => (Text(name), kind)))
}

// A step that only a saved rule stops is a bug in its mutation, so that doesn't count as a refusal.
fn Both.accepts(self, call: ExportCall<()>) -> Bool {
  @club.secretary.send(call) catch refusal {
    expect refusal.kind is :invalid
    return false
  }

  true
}

pub fn Both.compare(self) {
  sheet = @club.secretary.send(Server.call_sheet.current())

  // The secretary rings each list from the top, so that has to be the order of dealing.
  for kind in Kind.all {
    expect sheet.due.filter(call => call.offer.kind == kind).map(call => (call.name, kind))
      == @book.offers().filter(it => it.1 == kind)
  }

  for call in sheet.due {
    outcomes = @book.calls_to(call.name, call.offer.kind)
    expect (call.last?.outcome, call.last?.tries else 0) == (outcomes.last(), outcomes.size)
  }

  expect sheet.free.permanent == @book.hooks.count(hook => hook.is_free())
  expect sheet.free.winter == @book.hooks.count(hook => hook.is_spare())
  expect sheet.said_no.map(call => (call.name, call.offer.kind))
    == with_either_kind(@book.waiting()).filter(it => @book.noes.has(it))

  rows = @club.secretary.send(Server.waiting.list())
  expect rows.map(row => (row.position, row.name, row.applied_on, row.winters_borrowed))
    == List.filled_by(@book.line.size, at => {
      (name, since) = @book.line[at]
      (at + 1, name, since, @book.winters_of(name))
    })

  expect rows.all(row => row.borrowed_before == @book.ticked.has(row.name))
  expect @club.secretary.send(Server.renewals.list()).map(row => (row.peg, row.choice))
    == @book.hooks.filter(hook => hook.member is not none).map(hook => (hook.number, hook.choice))
  for hook in @book.hooks {
    if hook.choice is :leave and hook.member is some(leaver) {
      expect @club.card(leaver).place?.is_held == @book.is_held(hook)
    }
  }

  @compare_hut(@book.year, @book.hooks)
}

fn Both.compare_hut(self, year: Int, hooks: [Hook]) {
  pegs = @club.secretary.send(Server.hut.in_season(year)).pegs
  expect pegs.map(peg => (peg.number, peg.holder, peg.borrower))
    == hooks.map(hook => (hook.number, hook.member, hook.borrower))
}
