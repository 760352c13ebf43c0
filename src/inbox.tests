// Helpers for scenes, which read the mail that has reached the relay.
import server/scenarios { Checkpoint, checkpoint, wait }

// `to` is the part of the address before the @, in lower case.
pub data Arrived { to: Text, subject: Text, text: Text }

// The code in a letter's link.
pub fn Arrived.code(self) -> Text {
  @text.lines().filter_map(line => line.strip_prefix("https://app.example/letter#")).first()
    else panic("this mail has no link")
}

pub data Inbox { since: Checkpoint }

pub fn Inbox.new() -> Inbox { Inbox { since: checkpoint() } }

// Gives the server time to send, and returns the mail since the last look, by address and then in
// the order of arriving.
pub fn Inbox.collect(edit self, after: Duration = 5s) -> List<Arrived> {
  wait(after)
  arrived = @since.outgoing_calls("MAIL").map(call => Arrived {
    to: (call.text.strip_prefix("MAIL ") else never).cut('@').0.lower_ascii(),
    subject: call.header("subject"),
    text: call.body,
  })

  @since = checkpoint()
  arrived.sorted_by(it => it.to[..])
}

// The same, with just the code in each letter's link, by whom it went to.
pub fn Inbox.codes(edit self) -> Map<Text, Text> { Map.of(@collect(), it => (it.to, it.code())) }

// The same, with a line such as "maija: Peg 1 is lent for 2026–27" for each.
pub fn Inbox.subjects(edit self, after: Duration = 5s) -> List<Text> {
  @collect(after).map(it => "{it.to}: {it.subject}")
}
