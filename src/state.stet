// What the server saves. rules.stet says how it may change, and access.stet who may see it.
part fairness
part link_rules
part lookups
part move_rules
part own_business
part rules

import calls
import codec
import email { Email }
import sha256
import time
import server/members
import server/private_rows { Private }
import server/saved_state { Tx }
import server/store
import ./access
import ./club_time { day_of }
import ./peg { Choice, Peg }
import ./roles { Role }
import ./turns { Candidate, FreePlaces, Kind }

// A form shows the message that follows each `where`.
pub type UserName = Text
  where not it.is_blank() and it.char_count() <= 100, "Enter a name of up to 100 characters."

pub type Note = Text where it.char_count() <= 1_000, "Keep this to 1,000 characters."

pub type Phone = Text
  where it.size <= 30 and it.bytes.all(c => c is '0'..='9' | ' ' | '+' | '-' | '(' | ')'),
    "Enter a phone number, such as 040 123 4567."

// Someone in the book. Many never sign in, and the secretary acts for them. `borrowed_before` is
// the secretary's tick for a winter that was borrowed before the book was started.
pub data Card { name: UserName, account_id: Text? = none, borrowed_before: Bool = false }
pub data CardIndexes { account: store.Index<Text> }

pub CardIndexes is store.Indexes<Text, Card> {
  fn add_keys(edit self, _id: Text, card: Card) {
    if card.account_id is some(id) { @account.add_unique(id) }
  }
}

// `note` is the secretary's.
pub data Contact { phone: Phone, email: Email?, note: Note }

// A season's year, and a peg's number.
pub type PegKey = (Int, Int)

// Each is by year and card. `user` has both holders and borrowers, so nobody can have two pegs.
pub data PegIndexes {
  holder: store.Index<(Int, Text)>,
  borrower: store.Index<(Int, Text)>,
  user: store.Index<(Int, Text)>,
}

pub PegIndexes is store.Indexes<PegKey, Peg> {
  fn add_keys(edit self, key: PegKey, peg: Peg) {
    if peg.holder is some(id) {
      @holder.add_unique((key.0, id))
      @user.add_unique((key.0, id))
    }

    if peg.borrower is some(id) {
      @borrower.add_unique((key.0, id))
      @user.add_unique((key.0, id))
    }
  }
}

// A position on the waiting list. `serial` puts those who applied on the same day in order.
pub data Ticket { applied_on: time.Date, serial: Text }

// A winter that someone has borrowed.
pub data Loan { peg: Int }

// How a call about an offer can end, other than with a yes.
pub type Outcome = no_answer | thinking | declined | passed_over

// The latest call to someone about one kind of place. A no keeps the one before it, for an undo.
pub data PhoneCall { outcome: Outcome, tries: Int, at: Moment, before_no: EarlierCall? = none }
  where before_no is none or outcome is :declined | :passed_over

// `ticket` is the serial number of the one that they had then, which is gone if they've withdrawn.
pub data EarlierCall { outcome: Outcome, tries: Int, at: Moment, ticket: Text }

// `year` is the one that the season starts in.
pub data Season { year: Int, is_first: Bool, reply_by: time.Date, message: Note }

// A letter is `dropped` if it's no longer wanted when its turn comes.
pub type Delivery = waiting | sent | failed | dropped

// A letter to a member, and the link in it. `serial` puts letters in the order of writing, and
// `day` is the one on which it was sent, or until then, written.
pub data Letter {
  card_id: Text,
  year: Int,
  round: Int,
  serial: Text,
  written_at: Moment,
  day: time.Date,
  delivery: Delivery = :waiting,
}

pub data LetterIndexes { member: store.Index<(Int, Text)> }  // by year and card

pub LetterIndexes is store.Indexes<Text, Letter> {
  fn add_keys(edit self, _key: Text, letter: Letter) { @member.add((letter.year, letter.card_id)) }
}

// A link has a random code. The book keeps only its hash, so no query can give a link away.
pub fn letter_key(code: Str) -> Text { codec.hex(sha256.sha256(code)) }

// `count` goes up with each use, so the rules can tell when a change is made by link.
data LinkUse { key: Text = "", count: Int = 0 }

// What has happened to a member's peg, which they're mailed about.
pub type News = answered(Choice) | lent

// `peg` is as it was when this was written. If its member has lost it since, `last_number` is the
// one that it had then.
pub data Receipt { peg: PegKey, news: News, written_at: Moment, last_number: Int? = none }

pub type State {
  pub names: store.Table<Text, UserName> = store.Table(),  // by account id
  pub season: Season? = none,  // the current one, which a new book doesn't have yet
  pub cards: store.Table<Text, Card, store.InMemory, CardIndexes> = store.Table(),
  pub contacts: store.Table<Text, Private<Contact>> = store.Table(),  // by card
  pub pegs: store.Table<PegKey, Peg, store.InMemory, PegIndexes> = store.Table(),
  pub tickets: store.Table<Text, Ticket> = store.Table(),     // by card
  pub loans: store.Table<(Text, Int), Loan> = store.Table(),  // by card and year

  // By year, card and the name of a kind of place.
  pub phone_calls: store.Table<(Int, Text, Text), PhoneCall> = store.Table(),

  // By `letter_key`.
  pub letters: store.Table<Text, Letter, store.InMemory, LetterIndexes> = store.Table(),

  // By card. A link only works during the round that it was written in, and the first is 0.
  pub link_rounds: store.Table<Text, Int> = store.Table(),

  // This isn't `pub`, so the only way to make a change by link is to give `use_link` its code.
  last_link_use: LinkUse = LinkUse {},

  // Those that have yet to go, by card and serial number.
  pub receipts: store.Table<(Text, Text), Receipt> = store.Table(),
}

pub State is store.Tables

// Tells the rules that this change is made by the link that has this code.
pub fn State.use_link(edit self, code: Str) {
  @last_link_use = LinkUse { key: letter_key(code), count: @last_link_use.count + 1 }
}

// Kills every link that this card has been sent.
pub fn State.end_links(edit self, card_id: Str) {
  @link_rounds.put(card_id, @link_round(card_id) + 1)
}

// Call this when a leaver's peg is given away or taken down. Their links die, and their waiting
// receipts about it keep its number.
pub fn State.part_with_peg(edit self, card_id: Str, peg: PegKey) {
  @end_links(card_id)
  number_receipts(edit @receipts, card_id, peg)
}

fn number_receipts(edit receipts: store.Table<(Text, Text), Receipt>, card_id: Str, peg: PegKey) {
  // The proofs of the rules about receipts need this stated here.
  claim every key: (Text, Text) {
    receipts.row(key)
      == if key.0 == card_id {
        numbered((old receipts).row(key), peg)
      } else {
        (old receipts).row(key)
      }
  }

  waiting = receipts.all().under(card_id).to_list()
  for done, (key, receipt) in waiting {
    invariant every i in 0..waiting.size {
      receipts.row(waiting[i].0)
        == if i < done { numbered(waiting[i].1, peg) } else { some(waiting[i].1) }
    }

    invariant every other: (Text, Text) {
      if other.0 != card_id or (old receipts).row(other) is none {
        receipts.row(other) == (old receipts).row(other)
      }
    }

    if receipt.peg.0 == peg.0 and receipt.last_number is none {
      receipts.put(key, Receipt { ..receipt, last_number: peg.1 })
    }
  }
}

spec fn numbered(saved: Receipt?, peg: PegKey) -> Receipt? {
  receipt = try saved
  if receipt.peg.0 != peg.0 { return receipt }
  Receipt { ..receipt, last_number: receipt.last_number else peg.1 }
}

pub const database = saved_state.Database<State>.new()

// Users sign in with an email address that they've shown is theirs. Their session is in a cookie.
pub const store_options: saved_state.Options = saved_state.Options {
  members: members.Options {
    token_transport: :cookie,
    names: :confirmed_emails,
    // So that an admin who leaves can be removed by another. Any admin can then demote or disable
    // the rest, so say that in your README.
    top_role: Role.admin.rank(),
  },
}
