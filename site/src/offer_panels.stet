// An offer that's waiting for an answer, and a winter that has been borrowed.
import widgets/dialog
import ../../share/winters { winter_name }
import ../../src/offers { Offer }
import ../../src/waiting { BorrowedPeg }
import ./words { kind_words }

pub view OfferPanel(offer: Offer, is_held: Bool) {
  <section class="card stack edged tint-{offer.kind.name}">
    <h2>"An offer: {kind_words(offer.kind)}"</h2>
    <p>
      match offer.kind {
        :permanent => "A peg is free for good. Accepting it means becoming a member."
        :winter => "A resting member's peg is free for {winter_name(offer.year)}. Borrowing it doesn't change anyone's position on the list."
      }
    </p>
    <p class="muted">
      match offer.kind {
        :permanent
          if is_held => "This offer is held until it's answered or passed over, so a member who is leaving can't take it away by changing their mind."
        :permanent => "This offer isn't held until the secretary has recorded a call about it."
        :winter => "The place isn't reserved until it's accepted."
      }
    </p>
    <div class="row">
      <button class="primary" on.click={await accept(offer)}>"Accept"</button>
      <button on.click={await decline(offer)}>"Not this season"</button>
    </div>
  </section>
}

fn accept(take offer: Offer) {
  if await dialog.confirm("Accept {kind_words(offer.kind)}?", accept: "Take the peg") {
    await Server.offers.accept(offer)
  }
}

fn decline(take offer: Offer) {
  is_sure = await dialog.confirm(
    "Turn down {kind_words(offer.kind)}?",
    detail: "The position on the list is kept, but this offer won't come again until next season.",
    accept: "Turn it down",
  )
  if is_sure { await Server.offers.decline(offer) }
}

pub view LoanPanel(id: Str, borrowed: BorrowedPeg) {
  <section class="card stack edged tint-winter">
    <h2>"Peg {borrowed.peg}, on loan from {borrowed.lender}"</h2>
    <p>
      "It's for the winter of {winter_name(borrowed.year)}, and the wait for a permanent place goes on just as before."
    </p>
    <div class="row">
      <button on.click={await hand_back(id, borrowed.year)}>"Hand the winter back"</button>
    </div>
  </section>
}

fn hand_back(take id: Text, year: Int) {
  is_sure = await dialog.confirm(
    "Hand the winter back?",
    detail: "The peg goes to the next person, and this still counts as a winter borrowed.",
    accept: "Hand it back",
    is_destructive: true,
  )
  if is_sure { await Server.offers.hand_back(id, year) }
}
