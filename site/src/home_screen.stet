// A person's own page, which shows where they stand and what they can do about it.
import locale
import time
import ../../share/winters { winter_name }
import ../../src/cards
import ../../src/renewals { Place }
import ../../src/seasons
import ./layout { Shell }
import ./place_panel { PlacePanel }

view HomeScreen() at "/" in Shell {
  live calendar = await Server.seasons.current()
  live card = await Server.cards.mine()

  if @calendar.season is some(season) {
    <h1>"Winter {winter_name(season.year)}"</h1>
    if @card is some(card) and card.place is some(place) {
      <Question place={place} reply_by={season.notice.reply_by} today={@calendar.today}/>
      <PlacePanel id={card.id} place={place}/>
    }
  } else {
    <h1>"The book hasn't been started yet"</h1>
  }
}

view Question(place: Place, reply_by: time.Date, today: time.Date) {
  <h2>"Will you swim this winter?"</h2>
  if place.choice is :undecided {
    if today <= reply_by {
      <p class="muted">"Please answer by {locale.date(reply_by, :long)}."</p>
    } else {
      <p class="alert warning">
        "Your answer was due on {locale.date(reply_by, :long)}. It still counts, and people are waiting for it."
      </p>
    }
  }
}
