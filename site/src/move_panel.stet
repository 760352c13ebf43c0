// Where the secretary moves a member to another peg, after being told what will happen.
import widgets/dialog
import widgets/toasts
import ../../src/moves { Move, Person }
import ./layout { Field }

// `peg` is none on anyone else's card. The dialog is drawn even then, so that the secretary is told
// why if the member loses their peg while it's open.
pub view MovePanel(id: Str, peg: Int?) {
  var plan: Move? = none

  if peg is some(number) {
    <form
      class="card"
      key={number}
      data-never-store=""
      on.submit={@plan = await Server.moves.plan(id, form)}
    >
      <hgroup>
        <h2>"Another peg"</h2>
        <p>"If another member has it, the two swap. You'll be asked to confirm."</p>
      </hgroup>
      <Field label="Peg number" name="number" inputmode="numeric" required autocomplete="off"/>
      <footer><button>"Move to another peg"</button></footer>
    </form>
  }
  if @plan is some(move) { <MoveDialog move={move} on.close={@plan = none}/> }
}

view MoveDialog(move: Move, on.close) {
  fn confirm() {
    await Server.moves.confirm(move)
    toasts.show("They now have peg {move.to.number}.", kind: :success)
    await on.close()
  }

  name = move.from.member?.name else panic("only a member is moved")
  (from, to) = (move.from.number, move.to.number)

  <dialog.Dialog aria-label="Confirm the move" on.close={on.close()}>
    <form on.submit={await confirm()}>
      <h2>"Move {name} from peg {from} to peg {to}?"</h2>
      if move.to.member is some(other) {
        <p>"{name} and {other.name} will swap, so {other.name} gets peg {from}."</p>
      } else {
        <p>"Peg {to} is empty. {name} moves there, and peg {from} becomes empty."</p>
      }
      <Borrower person={move.from.borrower} goes_to={to}/>
      <Borrower person={move.to.borrower} goes_to={from}/>
      <p class="muted">"Answers and links stay as they are, and no mail is sent."</p>
      <footer>
        <button type="button" on.click={on.close()}>"Cancel"</button>
        <button class="primary">
          {if move.to.member is none { "Move" } else { "Swap" }}
        </button>
      </footer>
    </form>
  </dialog.Dialog>
}

view Borrower(person: Person?, goes_to: Int) {
  if person is some(borrower) {
    <p class="alert warning">"{borrower.name} is borrowing, and goes along to peg {goes_to}."</p>
  }
}
