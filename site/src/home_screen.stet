// A person's own page, which shows where they stand and what they can do about it.
import locale
import time
import ../../share/winters { winter_name }
import ../../src/cards
import ../../src/renewals { Place }
import ../../src/seasons
import ../../src/waiting
import ./layout { Field, Shell }
import ./place_panel { PlacePanel }
import ./wait_panel { WaitPanel }

view HomeScreen() at "/" in Shell {
  live calendar = await Server.seasons.current()
  live card = await Server.cards.mine()

  if @calendar.season is some(season) {
    <h1>"Winter {winter_name(season.year)}"</h1>
    if @card is some(card) and card.place is some(place) {
      <Question place={place} reply_by={season.notice.reply_by} today={@calendar.today}/>
      <PlacePanel id={card.id} place={place}/>
    } else if @card is some(card) and card.wait is some(wait) {
      <WaitPanel id={card.id} wait={wait}/>
    } else {
      <Application/>
    }
  } else {
    <h1>"The book hasn't been started yet"</h1>
  }
}

view Question(place: Place, reply_by: time.Date, today: time.Date) {
  <h2>"Will you swim this winter?"</h2>
  if place.choice is :undecided {
    if today <= reply_by {
      <p class="muted">"Please answer by {locale.date(reply_by, :long)}."</p>
    } else {
      <p class="alert warning">
        "Your answer was due on {locale.date(reply_by, :long)}. It still counts, and people are waiting for it."
      </p>
    }
  }
}

view Application() {
  <h2>"Would you like to swim with us?"</h2>
  <p>
    "The hut is small, so there's a line for its pegs. While you wait, you may be offered a winter on the peg of a member who is resting."
  </p>
  <form class="card short-form" on.submit={await Server.waiting.apply(form)}>
    <Field label="Your phone number" name="phone" type="tel" autocomplete="tel" required/>
    <button class="primary">"Join the waiting list"</button>
  </form>
  <p class="muted">
    "Already a member, or already waiting? Ask the secretary to put your email address on your card, and it will show here."
  </p>
}
