// Where someone stands on the waiting list. The secretary uses it too.
import calls
import locale
import widgets/dialog
import ../../src/waiting { Stake, Wait }

pub view WaitPanel(id: Str, wait: Wait) {
  live decision = calls.deciding_on(Stake { applied_on: wait.applied_on })

  fn withdraw() {
    is_sure = await dialog.confirm(
      "Leave the waiting list?",
      detail: "Position {wait.position} is lost, and coming back means starting at the end.",
      accept: "Leave the list",
      is_destructive: true,
    )
    if is_sure { await Server.waiting.withdraw(id, @decision.seen) }
  }

  <dl class="stats">
    <div><dt>"For a permanent place"</dt><dd>"No. {wait.position} of {wait.out_of}"</dd></div>
    <div><dt>"Waiting since"</dt><dd>{locale.date(wait.applied_on)}</dd></div>
  </dl>
  <div
    class="queue"
    role="img"
    aria-label="{wait.position - 1} ahead, {wait.out_of - wait.position} behind"
  >
    for position in 1..=wait.out_of {
      <span class.ahead={position < wait.position} class.here={position == wait.position}></span>
    }
  </div>
  <div class="row">
    <button on.click={await withdraw()}>"Leave the waiting list"</button>
  </div>
}
