// Opening seasons, and what the secretary announces about them.
import calls { Edit }
import time
import server/backend { Now, Staff, Tx, User }
import ../share/winters { winter_name }
import ./club_time { day_of }
import ./peg { Peg }
import ./state { Note, PegKey, Season, State }

// What the secretary tells everyone about a season.
pub data Notice { reply_by: time.Date, message: Note }

pub type PegCount = Int where 1 <= it <= 500, "A hut has from 1 to 500 pegs."

// The people who are borrowing, and the first day on which a new season may end their loans.
pub data RunningLoans { borrowers: Int, may_end_on: time.Date }

pub data CurrentSeason { year: Int, is_first: Bool, notice: Notice, loans: RunningLoans? }
pub data Calendar { today: time.Date, season: CurrentSeason? }

export query current(_user: User, now: Now, db: State) -> Calendar {
  season = db.season.map(it => CurrentSeason {
    year: it.year,
    is_first: it.is_first,
    notice: notice_of(it),
    loans: running_loans(db),
  })

  Calendar { today: day_of(now), season }
}

pub fn notice_of(season: Season) -> Notice {
  Notice { reply_by: season.reply_by, message: season.message }
}

// Returns none if nobody is borrowing.
fn running_loans(db: State) -> RunningLoans? {
  borrowers = db.current_pegs().count(((_, peg)) => peg.borrower is not none)
  if borrowers == 0 { return none }
  may_end_on = time.Date.of(db.year() + 1, 5, 1) else panic("every year has a 1 May")
  RunningLoans { borrowers, may_end_on }
}

// Starts the book with an empty hut, in the winter that's under way or the one that's coming.
export mutation open_first(
  _staff: Staff,
  edit db: State,
  edit tx: Tx,
  year: Int,
  peg_count: PegCount,
  notice: Notice,
) {
  if db.season is not none { fail calls.invalid("The book has already been started.") }
  today = day_of(tx.now)
  if year < today.year - 1 {
    fail calls.invalid("The winter of {winter_name(year)} is over.")
  }

  check_year(year, today)
  check_reply_date(notice, today)
  for number in 1..=peg_count {
    // For the proof that this changes no answer, and so needs no receipt.
    invariant every key: PegKey {
      (old db).pegs.row(key) is none or db.pegs.row(key) == (old db).pegs.row(key)
    }

    db.pegs.insert((year, number), Peg {})
  }

  db.season = Season { year, is_first: true, reply_by: notice.reply_by, message: notice.message }
}

// Ends the current season, and asks every member to choose again. `year` is the new season's.
export mutation open_next(_staff: Staff, edit db: State, edit tx: Tx, year: Int, notice: Notice) {
  if year != db.open_season().year + 1 {
    fail calls.invalid("The book is now open at {winter_name(db.year())}.")
  }

  today = day_of(tx.now)
  if running_loans(db) is some(loans) and today < loans.may_end_on {
    fail calls.invalid(
      "While anyone is borrowing, {winter_name(year)} can't be opened until 1 May {year}."
    )
  }

  check_year(year, today)
  check_reply_date(notice, today)
  for (key, peg) in db.current_pegs() { db.pegs.insert((year, key.1), peg.next_season()) }
  db.season = Season { year, is_first: false, reply_by: notice.reply_by, message: notice.message }
}

export mutation update_notice(
  _staff: Staff,
  edit db: State,
  edit tx: Tx,
  year: Int,
  change: Edit<Notice>,
) -> Notice {
  db.check_is_current(year)
  season = db.open_season()
  notice = change.over(notice_of(season))
  if notice.reply_by != season.reply_by { check_reply_date(notice, day_of(tx.now)) }
  db.season = Season { ..season, reply_by: notice.reply_by, message: notice.message }
  notice
}

fn check_year(year: Int, today: time.Date) {
  if year > today.year {
    fail calls.invalid("The winter of {winter_name(year)} can't be opened until {year}.")
  }
}

fn check_reply_date(notice: Notice, today: time.Date) {
  if notice.reply_by < today {
    fail calls.invalid("That day has already passed.", field: "reply_by")
  }
}
