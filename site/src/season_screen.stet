// Where the secretary starts the book and looks after its seasons.
import editing { Draft }
import locale
import router
import time
import widgets/dialog
import widgets/toasts
import ../../share/winters { winter_name }
import ../../src/account
import ../../src/seasons { CurrentSeason, Notice, RunningLoans }
import ./layout { Field, Shell }
import ./letters_panel { LettersPanel }

view SeasonScreen() at "/season" in Shell {
  live calendar = await Server.seasons.current()
  live is_staff = await Server.account.is_staff()

  <title>"Season"</title>
  if @calendar.season is some(season) {
    <h1>"Winter {winter_name(season.year)}"</h1>
    <div class="columns">
      <div class="stack">
        <NoticeForm season={season} key={season.year}/>
        if @is_staff { <LettersPanel/> }
      </div>
      <div class="stack">
        <NextSeasonForm year={season.year + 1} today={@calendar.today} loans={season.loans}/>
      </div>
    </div>
  } else {
    <FirstSeasonForm today={@calendar.today}/>
  }
}

view FirstSeasonForm(today: time.Date) {
  // Until the ice goes, the winter that's under way is the likelier one to start with.
  live years = if today.month <= 4 {
    [today.year - 1, today.year]
  } else {
    [today.year, today.year - 1]
  }

  <hgroup>
    <h1>"A new book"</h1>
    <p>
      "Each place in the club is a peg in the hut. Next, you'll copy in the members and the waiting list."
    </p>
  </hgroup>
  <form
    class="card short-form"
    on.submit={
      await Server.seasons.open_first(form)
      router.push("/book")
    }
  >
    <label>
      "First winter"
      <select name="year">
        for year in @years {
          <option value="{year}">{winter_name(year)}</option>
        }
      </select>
    </label>
    <Field label="Pegs in the hut" name="peg_count" inputmode="numeric" required/>
    <NewNoticeFields/>
    <button class="primary">"Start the book"</button>
  </form>
}

view NoticeForm(season: CurrentSeason) {
  var draft = Draft.of(season.notice)

  <form
    class="card"
    edits={edit @draft}
    key={season.year}
    on.submit={
      await Server.seasons.update_notice(season.year, form)
      toasts.show("The notice has been saved.", kind: :success)
    }
  >
    <hgroup>
      <h2>"This winter's notice"</h2>
      <p>"Everyone with an account sees it on their own page, and it goes in the letters."</p>
    </hgroup>
    <Field label="Reply date" type="date" value={edit @draft.reply_by} required/>
    <label>"Message" <textarea value={edit @draft.message}></textarea></label>
    <footer><button>"Save the notice"</button></footer>
  </form>
}

view NextSeasonForm(year: Int, today: time.Date, loans: RunningLoans?) {
  live can_open = if loans is some(running) {
    today >= running.may_end_on
  } else {
    year <= today.year
  }

  <form class="card" on.submit={await open_next(year, form)}>
    <hgroup>
      <h2>"Next winter"</h2>
      <p>
        "Every loan ends, and every member is asked to choose again. Nobody is mailed until you send the letters."
      </p>
    </hgroup>
    if loans is some(running) {
      <p class={if @can_open { "alert" } else { "empty" }}>
        "{running.borrowers.with_noun("person is", "people are")} borrowing, so the next season can be opened from {locale.date(running.may_end_on, :long)}."
      </p>
    } else if year > today.year {
      <p class="empty">"The winter of {winter_name(year)} can be opened in {year}."</p>
    }
    if @can_open {
      <NewNoticeFields/>
      <footer><button class="primary">"Open {winter_name(year)}"</button></footer>
    }
  </form>
}

fn open_next(year: Int, take notice: Notice) {
  is_sure = await dialog.confirm(
    "Is the winter of {winter_name(year - 1)} over?",
    detail: "Its loans end now, and its pages can't be changed afterward.",
    accept: "Open the new season",
  )
  if is_sure { await Server.seasons.open_next(year, notice) }
}

view NewNoticeFields() {
  <Field label="Members reply by" name="reply_by" type="date" required/>
  <label>
    "Message to everyone"
    <textarea name="message" placeholder="The fee, the keys, the day the hole is cut…"></textarea>
  </label>
}
