// Where the secretary sends the renewal letters, after seeing how many will go.
import widgets/dialog
import widgets/toasts
import ../../share/winters { winter_name }
import ../../src/letters { Plan }

pub view LettersPanel() {
  var plan: Plan? = none

  fn send(year: Int) {
    count = await Server.letters.send(year)
    @plan = none
    toasts.show(
      "{count.with_noun("letter is on its", "letters are on their")} way.",
      kind: :success,
    )
  }

  <section class="card stack">
    <hgroup>
      <h2>"Renewal letters"</h2>
      <p>
        "Each member who hasn't answered is mailed the saved notice, and a link that needs no account. Send them again as a reminder."
      </p>
    </hgroup>
    <div class="row">
      <button on.click={@plan = await Server.letters.plan()}>"Send the letters"</button>
      <a href="/calls">"See whom to chase"</a>
    </div>
  </section>
  if @plan is some(plan) {
    <dialog.Dialog aria-label="Renewal letters" on.close={@plan = none}>
      <form on.submit={await send(plan.year)}>
        <h2>
          "{plan.letters.with_noun("letter", "letters")} will go for {winter_name(plan.year)}"
        </h2>
        <p class="muted">
          "Anyone who has answered, or has a working letter from today, is skipped."
        </p>
        if not plan.no_address.is_empty() {
          <p class="alert warning">"No address, so ring them: {plan.no_address.join(", ")}."</p>
        }
        <footer>
          <button type="button" on.click={@plan = none}>"Cancel"</button>
          <button class="primary" disabled={plan.letters == 0}>"Send"</button>
        </footer>
      </form>
    </dialog.Dialog>
  }
}
