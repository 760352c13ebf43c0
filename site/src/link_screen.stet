// The page that a letter's link opens, which needs no account.
import locale
import router
import widgets/dialog
import ../../share/winters { winter_name }
import ../../src/links { LinkPage }
import ./banner { Banner }
import ./home_screen { FromTheSecretary, Question }
import ./place_panel { PlacePanel }

// The mailed link is /letter#CODE. This isn't in the layout, which would hide it behind a sign-in
// form if a session in this browser came to an end.
view LinkScreen() at "/letter" {
  // The server draws the first screen without the code, and would take the link for a dead one.
  var code: Text? = none

  task read_code {
    restart on router.fragment()

    @code = router.fragment()
  }

  <title>"A Winter on Loan"</title>
  <main class="flow link-page">
    if @code is some(code) { <Opened code={code} key={code}/> } else { <Opening/> }
  </main>
  <dialog.ConfirmDialog/>
}

view Opened(code: Text) {
  live found = Server.links.page(code)

  if @found.failure is some(failure) {
    <p class="alert danger" role="alert">{failure.message}</p>
  } else {
    match @found {
      some(some(page)) => <Renewal code={code} page={page}/>
      some(none) => <DeadLink/>
      none => <Opening/>
    }
  }
}

view Renewal(code: Str, page: LinkPage) {
  live reply_by = page.notice.reply_by

  <Banner>
    <h1>"Winter {winter_name(page.place.year)}"</h1>
    <p>"Hei, {page.name}. Yours is peg {page.place.peg}."</p>
  </Banner>
  <section class="card stack">
    <Question place={page.place} reply_by={@reply_by} today={page.today}/>
    if page.place.choice is not :undecided {
      <p class="muted">"The reply date is {locale.date(@reply_by, :long)}."</p>
    }
    <PlacePanel
      place={page.place}
      on.choose={await Server.links.choose(code, value.seen, value.choice)}
    />
  </section>
  <FromTheSecretary message={page.notice.message}/>
}

view Opening() { <p class="muted" role="status">"Opening your letter…"</p> }

view DeadLink() {
  <Banner><h1>"This link doesn't work"</h1><p>"Please ask the secretary."</p></Banner>
}
