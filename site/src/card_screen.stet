// One person's card, where the secretary can do anything that they could do themselves.
import avatar { Avatar }
import editing { Draft }
import widgets/toasts
import ../../src/cards { CardPage }
import ../../src/letters
import ../../src/people
import ../../src/renewals
import ../../src/waiting
import ./layout { Field, Shell }
import ./move_panel { MovePanel }
import ./place_panel { PlacePanel }
import ./wait_panel { WaitPanel }

view CardScreen(id: Text) at "/book/{id}" in Shell {
  live card = await Server.cards.one(id)

  <title>{@card.details.name}</title>
  <div class="row">
    <Avatar name={@card.details.name}/>
    <h1>{@card.details.name}</h1>
  </div>
  <div class="columns">
    <div class="wide stack">
      if @card.place is some(place) {
        <section class="card stack">
          <h2>"Member, with peg {place.peg}"</h2>
          <PlacePanel
            place={place}
            on.choose={await Server.renewals.choose(id, value.seen, value.choice)}
          />
        </section>
        <Links id={id}/>
      } else if @card.wait is some(wait) {
        <WaitPanel id={id} wait={wait}/>
      } else {
        <section class="card stack">
          <h2>"Neither a member nor waiting"</h2>
          <div class="row">
            <button on.click={await Server.waiting.add_again(id)}>
              "Add to the end of the waiting list"
            </button>
          </div>
        </section>
      }
      <MovePanel id={id} peg={@card.place?.peg}/>
    </div>
    <div class="stack">
      <DetailsForm card={@card}/>
      <AccountStatus card={@card}/>
    </div>
  </div>
}

view DetailsForm(card: CardPage) {
  var draft = Draft.of(card.details)

  <form
    class="card"
    edits={edit @draft}
    key={card.id}
    on.submit={
      await Server.cards.update(card.id, form)
      toasts.show("The card has been saved.", kind: :success)
    }
  >
    <h2>"Details"</h2>
    <Field label="Full name" value={edit @draft.name} required autocomplete="off"/>
    <Field label="Phone number" type="tel" value={edit @draft.phone} autocomplete="off"/>
    <Field label="Email" type="email" value={edit @draft.email} autocomplete="off"/>
    <label>
      "Secretary's note"
      <textarea value={edit @draft.note} placeholder="They won't see this."></textarea>
    </label>
    <label>
      <input type="checkbox" checked={edit @draft.borrowed_before}/> "Borrowed before this book"
    </label>
    <footer><button>"Save the card"</button></footer>
  </form>
}

view Links(id: Str) {
  <section class="card stack">
    <h2>"Links in their letters"</h2>
    <p class="muted">
      "Anyone who has one can answer for them. Changing the card's address cancels them too."
    </p>
    <div class="row">
      <button
        on.click={
          await Server.letters.cancel_links(id)
          toasts.show("Their links have been cancelled.", kind: :success)
        }
      >
        "Cancel their links"
      </button>
    </div>
  </section>
}

view AccountStatus(card: CardPage) {
  <section class="card stack">
    <h2>"Signing in"</h2>
    if card.has_account {
      <p class="status success">"This card has an account."</p>
    } else if card.details.email is some(address) {
      <p class="muted">"They have no account yet."</p>
      <button on.click={await Server.people.invite(card.details.name, "{address}", :swimmer)}>
        "Email an invitation"
      </button>
    } else {
      <p class="muted">
        "Add an email address, and they can sign in with it to answer for themselves."
      </p>
    }
  </section>
}
