// One person to ring, with a button for each thing that they may say.
import icons { Icon }
import locale
import widgets/dialog
import widgets/menus
import widgets/toasts
import ../../src/call_sheet { Call, LastCall }
import ../../src/offers
import ../../src/state { Outcome }
import ./words { PhoneLink, kind_words, outcome_words }

pub view CallRow(call: Call) {
  <li class="call" tabindex="-1">
    <div>
      <p class="row">
        <a class="name" href="/book/{call.offer.id}">{call.name}</a><PhoneLink phone={call.phone}/>
      </p>
      <small class="reason">{reason(call)}</small>
      if not call.note.is_blank() { <small><em>{call.note}</em></small> }
      if call.last is some(last) { <LastCallStatus last={last}/> }
    </div>
    <span class="row">
      <button class="accept" aria-label="{call.name} says yes" on.click={await accept(call)}>
        <Icon name={icons.check}/>"Yes"
      </button>
      <button aria-label="{call.name} says no" on.click={await record(call, :declined)}>
        <Icon name={icons.x}/>"No"
      </button>
      <menus.Menu aria-label="Other answers from {call.name}" class="ghost">
        view label() { "Other" <Icon name={icons.chevron_down}/> }
        <menus.MenuItem on.click={await record(call, :no_answer)}>"Didn't pick up"</menus.MenuItem>
        <menus.MenuItem on.click={await record(call, :thinking)}>
          "Wants to think it over"
        </menus.MenuItem>
        <menus.MenuItem on.click={await record(call, :passed_over)}>
          "Can't be reached, so pass over"
        </menus.MenuItem>
      </menus.Menu>
    </span>
  </li>
}

view LastCallStatus(last: LastCall) {
  <span class="status warning">
    "{outcome_words(last.outcome)} · call {last.tries} · {locale.date_time(last.at)}"
  </span>
}

// Why it's this person's turn, so that the secretary can explain it.
fn reason(call: Call) -> Text {
  winters = call.winters_borrowed.with_noun("winter", "winters")
  borrowing: Text = match (call.winters_borrowed, call.borrowed_before) {
    (0, false) => "never borrowed"
    (0, true) => "borrowed before this book"
    (_, false) => "borrowed {winters}"
    (_, true) => "borrowed {winters}, and before this book"
  }

  "No. {call.position} · waiting since {locale.date(call.applied_on)} · {borrowing}"
}

fn accept(take call: Call) {
  detail = match call.offer.kind {
    :permanent => "They become a member, and come off the waiting list. This can't be undone."
    :winter => "The resting member then can't take the peg back this season. This can't be undone."
  }

  place = kind_words(call.offer.kind)
  if await dialog.confirm("Give {call.name} {place}?", detail: detail, accept: "Record the yes") {
    await Server.offers.accept(call.offer)
    toasts.show("{call.name} has {place}.", kind: :success)
  }
}

fn record(take call: Call, outcome: Outcome) {
  await Server.offers.record_call(call.offer, outcome)
  toasts.show("{call.name}: {outcome_words(outcome).lower_ascii()}.")
}
