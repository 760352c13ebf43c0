// The club's book as a secretary would keep it on paper, for model.tests to compare the server
// with. It's written from NOTES.md, and must never call the server's code, or a slip would be in
// both.
import time
import ./peg { Choice }
import ./state { Outcome }
import ./turns { Kind }

// People go by their names. `answered` counts the answers that members had given before this one.
pub data Hook {
  number: Int,
  member: Text? = none,
  choice: Choice = :undecided,
  answered: Int = -1,
  borrower: Text? = none,
  was_lent: Bool = false,
}

pub fn Hook.is_free(self) -> Bool { @borrower is none and (@member is none or @choice is :leave) }
pub fn Hook.is_spare(self) -> Bool { @borrower is none and @choice is :rest }

// A call that ended in neither a yes nor a no. A no is written beside it, and doesn't rub it out.
pub data OpenCall { name: Text, kind: Kind, outcome: Outcome }

// The methods that return a Bool say whether the club allows it, and otherwise change nothing.
pub data PlainBook {
  year: Int,
  hooks: List<Hook> = [],
  line: List<(Text, time.Date)> = [],
  winters: List<(Text, Int)> = [],  // who has borrowed, and in which year
  ticked: List<Text> = [],          // who borrowed before the book
  noes: List<(Text, Kind)> = [],    // this season's
  calls: List<OpenCall> = [],       // this season's
  answers: Int = 0,
  past: Map<Int, List<Hook>> = Map(),
}

pub fn PlainBook.waiting(self) -> List<Text> { @line.map(((name, _)) => name) }
pub fn PlainBook.members(self) -> List<Text> { @hooks.filter_map(hook => hook.member) }
pub fn PlainBook.borrowers(self) -> List<Text> { @hooks.filter_map(hook => hook.borrower) }
pub fn PlainBook.winters_of(self, name: Str) -> Int { @winters.count(((who, _)) => who == name) }

// Deals out the places one at a time, and returns the offers in that order.
pub fn PlainBook.offers(self) -> List<(Text, Kind)> {
  var due = Map<Text, Kind>()
  for _ in @hooks.filter(hook => hook.is_free()) {
    next = @waiting().first_where(name => not due.has(name) and not @noes.has((name, :permanent)))
    if next is some(name) { due[name] = :permanent }
  }

  for _ in @hooks.filter(hook => hook.is_spare()) {
    keen = @waiting().filter(name => {
      not due.has(name) and not @noes.has((name, :winter)) and not @winters.has((name, @year))
    })

    first_timer = keen.first_where(it => @winters_of(it) == 0 and not @ticked.has(it))
    name = first_timer else keen.first() else break
    due[name] = :winter
  }

  due.map((name, kind) => (Text(name), kind))
}

fn PlainBook.due_for_good(self) -> List<Text> {
  @offers().filter(it => it.1 is :permanent).map(it => it.0)
}

pub fn PlainBook.calls_to(self, name: Str, kind: Kind) -> List<Outcome> {
  @calls.filter(call => call.name == name and call.kind == kind).map(call => call.outcome)
}

fn PlainBook.was_rung(self, name: Str) -> Bool { not @calls_to(name, :permanent).is_empty() }

pub fn PlainBook.held(self) -> List<Text> { @due_for_good().filter(name => @was_rung(name)) }

// A free hook that goes costs the last of those who are due one, unless there's one to spare.
pub fn PlainBook.is_held(self, hook: Hook) -> Bool {
  due = @due_for_good()
  hook.is_free()
    and due.size == @hooks.count(it => it.is_free())
    and due.last() is some(last)
    and @was_rung(last)
}

pub fn PlainBook.choose(edit self, name: Str, choice: Choice) -> Bool {
  at = @hooks.find_where(hook => hook.member == name) else return false
  if @hooks[at].was_lent and choice is :renew | :undecided { return false }
  if @hooks[at].choice != choice {
    if @is_held(@hooks[at]) { return false }
    @hooks[at] = Hook { ..@hooks[at], choice, answered: @answers }
  }

  @answers += 1
  true
}

pub fn PlainBook.join(edit self, name: Str, day: time.Date) -> Bool {
  if @members().has(name) or @waiting().has(name) { return false }
  @line.insert(@line.count(((_, since)) => since <= day), (name, day))
  true
}

// Whoever applies now comes last, whatever the calendar says.
pub fn PlainBook.join_now(edit self, name: Str, today: time.Date) -> Bool {
  last_day = @line.last()?.1 else today
  @join(name, if last_day > today { last_day } else { today })
}

pub fn PlainBook.withdraw(edit self, name: Str) -> Bool {
  at = @waiting().find(name) else return false
  @line.remove(at)
  @calls.retain(call => call.name != name or call.kind is :winter)
  _ = @hand_back(name)
  true
}

pub fn PlainBook.hand_back(edit self, name: Str) -> Bool {
  at = @hooks.find_where(hook => hook.borrower == name) else return false
  @hooks[at].borrower = none
  true
}

pub fn PlainBook.leave_open(edit self, name: Str, kind: Kind, outcome: Outcome) -> Bool {
  if not @offers().has((name, kind)) { return false }
  @calls.push(OpenCall { name, kind, outcome })
  true
}

pub fn PlainBook.say_yes(edit self, name: Str, kind: Kind) -> Bool {
  if not @offers().has((name, kind)) { return false }
  due = @due_for_good()
  if due.find(name) is some(turn) and not due[..turn].all(it => @was_rung(it)) { return false }
  fitting = @hooks.filter(hook => if kind is :winter { hook.is_spare() } else { hook.is_free() })
  chosen = fitting.min_by(hook => hook.answered) else never
  at = @hooks.find(chosen) else never
  if kind is :winter {
    @hooks[at] = Hook { ..chosen, borrower: name, was_lent: true }
    @winters.push((name, @year))
  } else {
    _ = @withdraw(name)
    @hooks[at] = Hook { number: chosen.number, member: name, choice: :renew }
  }

  true
}

pub fn PlainBook.say_no(edit self, name: Str, kind: Kind) -> Bool {
  if not @offers().has((name, kind)) { return false }
  @noes.push((name, kind))
  true
}

pub fn PlainBook.undo_no(edit self, name: Str, kind: Kind) -> Bool {
  at = @noes.find((name, kind)) else return false
  @noes.remove(at)
  true
}

pub fn PlainBook.tick(edit self, name: Str, is_ticked: Bool) {
  @ticked.retain(it => it != name)
  if is_ticked { @ticked.push(name) }
}

pub fn PlainBook.add_hook(edit self) {
  var at = 0
  while @hooks.get(at)?.number == at + 1 { at += 1 }
  @hooks.insert(at, Hook { number: at + 1 })
}

pub fn PlainBook.take_down(edit self, number: Int) -> Bool {
  at = @hooks.find_where(hook => hook.number == number and hook.is_free()) else return false
  if @hooks.size == 1 { return false }
  @hooks.remove(at)
  true
}

// The two hooks' number plates are exchanged.
pub fn PlainBook.move(edit self, name: Str, number: Int) -> Bool {
  from = @hooks.find_where(hook => hook.member == name) else return false
  to = @hooks.find_where(hook => hook.number == number and hook.member != name) else return false
  @hooks[to].number = @hooks[from].number
  @hooks[from].number = number
  @hooks.sort_by(hook => hook.number)
  true
}

pub fn PlainBook.turn_the_page(edit self, today: time.Date) -> Bool {
  earliest = time.Date.of(@year + 1, if @borrowers().is_empty() { 1 } else { 5 }, 1) else never
  if today < earliest { return false }
  @past[@year] = @hooks
  @year += 1
  @noes.clear()
  @calls.clear()
  for edit hook in @hooks {
    hook = Hook {
      number: hook.number,
      member: if hook.choice is :leave { none } else { hook.member },
    }
  }

  true
}
