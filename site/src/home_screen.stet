// A person's own page, which shows where they stand and what they can do about it.
import editing { Draft }
import locale
import time
import widgets/toasts
import ../../share/winters { winter_name }
import ../../src/account
import ../../src/cards { CardPage }
import ../../src/renewals { Place }
import ../../src/seasons
import ../../src/waiting
import ./banner { Banner }
import ./layout { Field, Shell }
import ./place_panel { PlacePanel }
import ./wait_panel { WaitPanel }

view HomeScreen() at "/" in Shell {
  live calendar = await Server.seasons.current()
  live card = await Server.cards.mine()
  live is_staff = await Server.account.is_staff()

  if @calendar.season is some(season) {
    <Banner>
      <h1>"Winter {winter_name(season.year)}"</h1>
      <p>{greeting(@card)}</p>
    </Banner>
    <div class="columns">
      <div class="wide stack">
        if @is_staff { <SecretaryLinks/> }
        if @card is some(card) and card.place is some(place) {
          <section class="card stack">
            <Question place={place} reply_by={season.notice.reply_by} today={@calendar.today}/>
            <PlacePanel
              place={place}
              on.choose={await Server.renewals.choose(card.id, value.seen, value.choice)}
            />
          </section>
        } else if @card is some(card) and card.wait is some(wait) {
          <WaitPanel id={card.id} wait={wait}/>
        } else if not @is_staff {
          <section class="card stack"><Application/></section>
        }
        if @card?.details.borrowed_before == true {
          <p class="alert">
            "Your card says that you borrowed before this book, so winters on loan go first to those who haven't. That doesn't affect a permanent place."
          </p>
        }
      </div>
      <div class="stack">
        <FromTheSecretary message={season.notice.message}/>
        if @card is some(card) { <PhoneForm card={card} key={card.id}/> }
      </div>
    </div>
  } else {
    <Banner>
      <h1>"The book hasn't been started yet"</h1>
      <p>"It opens once the secretary has counted the pegs."</p>
    </Banner>
    if @is_staff {
      <div class="row"><a class="button primary" href="/season">"Start the book"</a></div>
    }
  }
}

fn greeting(own_card: CardPage?) -> Text {
  card = own_card else return "A small hut, a hole in the ice, and a peg for every swimmer."
  name = card.details.name
  if card.place is some(place) { return "Hei, {name}. Yours is peg {place.peg}." }
  if card.wait?.borrowed is not none { return "Hei, {name}. You're swimming this winter." }
  if card.wait is not none { "Hei, {name}. You're on the waiting list." } else { "Hei, {name}." }
}

view SecretaryLinks() {
  <section class="card stack">
    <h2>"You keep the book"</h2>
    <p>"The call sheet shows which places are free, and whom to ring about each."</p>
    <div class="row">
      <a class="button primary" href="/calls">"Open the call sheet"</a>
      <a class="button" href="/book">"Open the book"</a>
    </div>
  </section>
}

pub view FromTheSecretary(message: Str) {
  <section class="card stack">
    <h2>"From the secretary"</h2>
    if message.is_blank() {
      <p class="muted">"There's no news just now."</p>
    } else {
      <p class="message">{message}</p>
    }
  </section>
}

view PhoneForm(card: CardPage) {
  var draft = Draft.of(card.details.phone)

  <form
    class="card"
    edits={edit @draft}
    key={card.id}
    on.submit={
      await Server.cards.set_phone(card.id, form)
      toasts.show("Your number has been saved.", kind: :success)
    }
  >
    <h2>"Where to ring you"</h2>
    <Field label="Phone number" type="tel" value={edit @draft} autocomplete="tel"/>
    <footer><button>"Save the number"</button></footer>
  </form>
}

pub view Question(place: Place, reply_by: time.Date, today: time.Date) {
  <h2>"Will you swim this winter?"</h2>
  if place.choice is :undecided {
    if today <= reply_by {
      <p class="muted">"Please answer by {locale.date(reply_by, :long)}."</p>
    } else {
      <p class="alert warning">
        "Your answer was due on {locale.date(reply_by, :long)}. It still counts, and people are waiting for it."
      </p>
    }
  }
}

view Application() {
  <h2>"Would you like to swim with us?"</h2>
  <p>
    "The hut is small, so there's a line for its pegs. While you wait, you may be offered a winter on the peg of a member who is resting."
  </p>
  <form class="short-form" on.submit={await Server.waiting.apply(form)}>
    <Field label="Your phone number" name="phone" type="tel" autocomplete="tel" required/>
    <button class="primary">"Join the waiting list"</button>
  </form>
  <p class="muted">
    "Already a member, or already waiting? Ask the secretary to put your email address on your card, and it will show here."
  </p>
}
