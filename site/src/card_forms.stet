// The secretary's forms for writing cards. Those that add one stay open, for the next name.
import time
import widgets/dialog
import widgets/toasts
import ../../src/renewals
import ../../src/waiting
import ./layout { Field }

pub view NewMemberDialog(on.close) {
  <dialog.Dialog aria-label="New member" on.close={on.close()}>
    <form
      on.submit={
        _ = await Server.renewals.add_member(form)
        form.reset()
        start_next_card()
      }
    >
      <hgroup>
        <h2>"A member from the old book"</h2>
        <p>"They get the first empty peg, so go in the order of the pegs."</p>
      </hgroup>
      <NewCardFields/>
      <AddButtons on.close={on.close()}/>
    </form>
  </dialog.Dialog>
}

pub view NewApplicantDialog(today: time.Date, on.close) {
  <dialog.Dialog aria-label="New applicant" on.close={on.close()}>
    // allow(unchecked-edit): Today's date is only a suggestion.
    <form
      on.submit={
        _ = await Server.waiting.add_applicant(form)
        form.reset()
        start_next_card()
      }
    >
      <hgroup>
        <h2>"A new applicant"</h2>
        <p>"The day they applied sets their position, and can't be changed later."</p>
      </hgroup>
      <NewCardFields/>
      <Field label="Applied on" name="applied_on" type="date" value={today} required/>
      <label><input name="borrowed_before" type="checkbox"/> "Borrowed before this book"</label>
      <AddButtons on.close={on.close()}/>
    </form>
  </dialog.Dialog>
}

fn start_next_card() {
  toasts.show("The card has been added.", kind: :success)
  Window.focus("new-name")
}

view NewCardFields() {
  <Field label="Full name" id="new-name" name="name" required autocomplete="off"/>
  <Field label="Phone number" name="phone" type="tel" autocomplete="off"/>
  <Field label="Email, for letters and signing in" name="email" type="email" autocomplete="off"/>
  <label>"Secretary's note" <textarea name="note"></textarea></label>
}

view AddButtons(on.close) {
  <footer>
    <button type="button" on.click={on.close()}>"Done"</button>
    <button class="primary">"Add the card"</button>
  </footer>
}
