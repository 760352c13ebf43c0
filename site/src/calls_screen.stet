// The secretary's call sheet: how many places are free, and whom to ring about each.
import locale
import ../../share/winters { winter_name }
import ../../src/call_sheet { Call, SilentMember }
import ../../src/offers
import ../../src/seasons
import ../../src/turns { Kind }
import ./call_row { CallRow }
import ./chase_row { ChaseRow }
import ./layout { Shell }
import ./words { kind_words, outcome_words }

view CallsScreen() at "/calls" in Shell {
  live calendar = await Server.seasons.current()
  live sheet = await Server.call_sheet.current()

  <title>"Call sheet"</title>
  <hgroup>
    <h1>"Call sheet"</h1>
    if @calendar.season is some(season) {
      <p>"Winter {winter_name(season.year)}. Ring each list from the top."</p>
    }
  </hgroup>
  <dl class="stats">
    <div><dt>"Permanent places free"</dt><dd>"{@sheet.free.permanent}"</dd></div>
    <div><dt>"Winters to lend"</dt><dd>"{@sheet.free.winter}"</dd></div>
    <div><dt>"Members yet to answer"</dt><dd>"{@sheet.silent.size}"</dd></div>
  </dl>
  <div class="columns">
    <div class="wide stack">
      <Offers kind={:permanent} places={@sheet.free.permanent} due={@sheet.due}>
        <h2>"Permanent places"</h2>
        <p>"These go in the order of the waiting list, whoever has borrowed."</p>
      </Offers>
      <Offers kind={:winter} places={@sheet.free.winter} due={@sheet.due}>
        <h2>"Winters on loan"</h2>
        <p>"These go first to those who have never had one."</p>
      </Offers>
    </div>
    <div class="stack">
      if @calendar.season is some(season) and not @sheet.silent.is_empty() {
        reply_by = season.notice.reply_by
        <SilentMembers members={@sheet.silent}>
          if @calendar.today > reply_by {
            <p class="warning">"Answers were due on {locale.date(reply_by)}."</p>
          } else {
            <p>"Answers are due by {locale.date(reply_by)}."</p>
          }
        </SilentMembers>
      }
      if not @sheet.said_no.is_empty() { <Refusals refusals={@sheet.said_no}/> }
    </div>
  </div>
}

view Offers(kind: Kind, places: Int, due: List<Call>, children: view()) {
  live to_ring = due.filter(call => call.offer.kind == kind)
  live spare = places - @to_ring.size

  <section class="card stack edged tint-{kind.name}">
    <hgroup>children()</hgroup>
    if not @to_ring.is_empty() {
      <ul class="list" tabindex="-1">
        for call in @to_ring key call.offer.id { <CallRow call={call}/> }
      </ul>
    }
    if places == 0 {
      <p class="empty">"None is free just now."</p>
    } else if @spare > 0 {
      <p class="empty">"There's nobody left to ring for {@spare.with_noun("place", "places")}."</p>
    }
  </section>
}

view SilentMembers(members: List<SilentMember>, children: view()) {
  <section class="card stack silent">
    <hgroup><h2>"Members to chase"</h2>children()</hgroup>
    <ul class="list" tabindex="-1">
      for member in members { <ChaseRow member={member}/> }
    </ul>
  </section>
}

view Refusals(refusals: List<Call>) {
  <section class="card stack refusals">
    <hgroup><h2>"Not this season"</h2><p>"They keep their positions on the list."</p></hgroup>
    <ul class="list">
      for call in refusals key "{call.offer.id} {call.offer.kind.name}" {
        place = kind_words(call.offer.kind)
        <li>
          <div>
            <a href="/book/{call.offer.id}">{call.name}</a>
            if call.last is some(last) { <small>"{outcome_words(last.outcome)}: {place}"</small> }
          </div>
          <button
            class="ghost small"
            aria-label="Undo {call.name}'s no to {place}"
            on.click={await Server.offers.undo_no(call.offer)}
          >
            "Undo"
          </button>
        </li>
      }
    </ul>
  </section>
}
