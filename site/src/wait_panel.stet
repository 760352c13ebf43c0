// Where someone stands on the waiting list. The secretary uses it too.
import calls
import locale
import widgets/dialog
import ../../src/waiting { Stake, Wait }
import ./offer_panels { LoanPanel, OfferPanel }

pub view WaitPanel(id: Str, wait: Wait) {
  live decision = calls.deciding_on(Stake {
    applied_on: wait.applied_on,
    is_borrowing: wait.borrowed is not none,
  })

  fn withdraw() {
    is_sure = await dialog.confirm(
      "Leave the waiting list?",
      detail: "Position {wait.position} is lost, with any borrowed peg. Coming back means starting at the end.",
      accept: "Leave the list",
      is_destructive: true,
    )
    if is_sure { await Server.waiting.withdraw(id, @decision.seen) }
  }

  if wait.offer is some(offer) { <OfferPanel offer={offer} is_held={wait.is_held}/> }
  if wait.borrowed is some(borrowed) { <LoanPanel id={id} borrowed={borrowed}/> }
  <section class="card stack">
    <h2>"The wait for a permanent place"</h2>
    <dl class="stats">
      <div><dt>"Position"</dt><dd>"No. {wait.position} of {wait.out_of}"</dd></div>
      <div><dt>"Waiting since"</dt><dd>{locale.date(wait.applied_on)}</dd></div>
      <div><dt>"Winters borrowed"</dt><dd>"{wait.winters_borrowed}"</dd></div>
    </dl>
    <Queue position={wait.position} length={wait.out_of}/>
    <p class="muted">
      "Permanent places go in this order. Winters on loan go first to those who have never had one. The secretary rings whoever's turn it is."
    </p>
    <div class="row"><button on.click={await withdraw()}>"Leave the waiting list"</button></div>
  </section>
}

view Queue(position: Int, length: Int) {
  <div class="queue" role="img" aria-label="{position - 1} ahead, {length - position} behind">
    for dot in 1..=length {
      <span class.ahead={dot < position} class.here={dot == position}></span>
    }
  </div>
}
