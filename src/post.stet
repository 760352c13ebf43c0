// Sends the mail that changes have left to go. It's saved with the change that causes it, and sent
// afterward, so no change waits for the relay or fails with it.
import codec
import logging
import smtp
import server/backend { Tx }
import server/jobs
import server/mail
import ./access
import ./account_mail
import ./club_time { day_of }
import ./mails { Mail }
import ./state { database, Delivery, Letter, News, PegKey, Receipt, State, letter_key }

// A job holds the code for a letter's link, which is saved nowhere else.
data Letters {}
Letters is jobs.Queue { name = "letters" }

pub fn add_letter(edit db: State, edit tx: Tx, card_id: Str) {
  code = codec.hex(Random.bytes(16))
  db.letters.insert(letter_key(code), Letter {
    card_id,
    year: db.year(),
    round: db.link_round(card_id),
    serial: tx.new_id(),
    written_at: tx.now,
    day: day_of(tx.now),
  })

  Letters {}.add(edit tx, card_id, code)
}

// A job holds a card's id, and sends that member's oldest receipt. They have one job at a time, so
// that an earlier answer never arrives after a later one.
data Receipts {}
Receipts is jobs.Queue { name = "receipts" }

pub fn add_receipt(edit db: State, edit tx: Tx, card_id: Str, peg: PegKey, news: News) {
  db.receipts.insert((card_id, tx.new_id()), Receipt { peg, news, written_at: tx.now })
  if Receipts {}.count_for(tx, card_id) == 0 { Receipts {}.add(edit tx, card_id, card_id) }
}

// Call this in add_routes.
pub fn send_queued(edit router: backend.Router) {
  claim never uses access.contact

  // `try_to_send` keeps the deadline, since a queue that gives up saves nothing in the book.
  options = jobs.Options { give_up: :not_ever }
  router.background(
    () => Letters {}.run(database, :one_peer, send_letter, save_delivery, options: options)
  )
  router.background(
    () => Receipts {}.run(database, :one_peer, send_receipt, remove_receipt, options: options)
  )
}

fn send_letter(job: jobs.Job<Text>) -> Delivery {
  letter = database.state().letters.get(letter_key(job.value)) else panic("a job has a letter")
  try_to_send(
    letter.written_at,
    (db, site_url) => mails.letter(db, site_url, job.value, day_of(Clock.now())),
  )
}

fn save_delivery(edit db: State, edit tx: Tx, code: Text, delivery: Delivery) {
  _ = db.letters.update(letter_key(code), letter => {
    letter.delivery = delivery
    if delivery is :sent { letter.day = day_of(tx.now) }
  })
}

// Returns the serial number of the receipt that's done with.
fn send_receipt(job: jobs.Job<Text>) -> Text {
  (key, receipt) = oldest_receipt(database.state(), job.value)

  // It's read afresh, since its member may lose the peg while the relay is being spoken to.
  delivery = try_to_send(receipt.written_at, (db, _) => {
    mails.receipt(db, job.value, db.receipts.get(key) else panic("only its job removes a receipt"))
  })

  if delivery is :failed {
    logging.warn("a receipt for card {job.value} couldn't be sent")
  }

  key.1
}

fn oldest_receipt(db: State, card_id: Str) -> ((Text, Text), Receipt) {
  db.receipts.all().under(card_id).limit(1).to_list().first() else panic("a job has a receipt")
}

fn remove_receipt(edit db: State, edit tx: Tx, card_id: Text, serial: Text) {
  db.receipts.remove((card_id, serial))
  if db.receipts.count_under(card_id) > 0 { Receipts {}.add(edit tx, card_id, card_id) }
}

pub fn is_overdue(written_at: Moment, now: Moment) -> Bool { now - written_at >= 72h }

// `compose` is given the book and the site's address, and returns none if the mail is no longer
// wanted. If this fails, it's called again later.
fn try_to_send(written_at: Moment, compose: fn(State, Href) -> Mail?) -> Delivery {
  if is_overdue(written_at, Clock.now()) { return :failed }
  (mailer, site_url) = account_mail.read_settings()
  wanted = compose(database.state(), site_url) else return :dropped
  address = smtp.Address.parse("{wanted.to}") else return :failed
  message = smtp.Mail {
    sender: smtp.Mailbox { name: "A Winter on Loan", address: mailer.sender },
    to: [smtp.Mailbox { name: "", address }],
    subject: wanted.subject,
    text: wanted.text,
  }

  // The address may be changed while a slow relay is being spoken to, so look again at the end.
  jobs.require_sent(
    mail.try_send_smtp_if(
      mailer.relay,
      "",
      message,
      () => compose(database.state(), site_url) == wanted,
    )
  )
  :sent
}
