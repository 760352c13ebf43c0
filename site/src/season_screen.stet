// Where the secretary starts the book and looks after its seasons.
import ../../share/winters { winter_name }
import ../../src/seasons
import ./layout { Field, Shell }

view SeasonScreen() at "/season" in Shell {
  live calendar = await Server.seasons.current()

  <title>"Season"</title>
  if @calendar.season is some(season) {
    <h1>"Winter {winter_name(season.year)}"</h1>
  } else {
    <FirstSeasonForm this_year={@calendar.today.year}/>
  }
}

view FirstSeasonForm(this_year: Int) {
  <hgroup>
    <h1>"A new book"</h1>
    <p>
      "Each place in the club is a peg in the hut. Next, you'll copy in the members and the waiting list."
    </p>
  </hgroup>
  <form class="card short-form" on.submit={await Server.seasons.open_first(form)}>
    <label>
      "First winter"
      <select name="year">
        for year in [this_year, this_year - 1] {
          <option value="{year}">{winter_name(year)}</option>
        }
      </select>
    </label>
    <Field label="Pegs in the hut" name="peg_count" inputmode="numeric" required/>
    <NewNoticeFields/>
    <button class="primary">"Start the book"</button>
  </form>
}

view NewNoticeFields() {
  <Field label="Members reply by" name="reply_by" type="date" required/>
  <label>
    "Message to everyone"
    <textarea name="message" placeholder="The fee, the keys, the day the hole is cut…"></textarea>
  </label>
}
