// One member who hasn't answered, with a button for each thing that they may say on the phone.
import calls
import locale
import widgets/toasts
import ../../src/call_sheet { SilentMember }
import ../../src/letters { LetterStatus }
import ../../src/peg { Choice }
import ../../src/renewals { Answer }
import ./place_panel { confirm_leaving }
import ./words { PhoneLink, choice_words }

pub view ChaseRow(member: SilentMember) {
  live decision = calls.deciding_on(Answer { year: member.year, choice: :undecided })

  fn record(choice: Choice) {
    if choice is :leave and not await confirm_leaving(member.peg) { return }
    await Server.renewals.choose(member.id, @decision.seen, choice)
    toasts.show("{member.name}: {choice_words(choice).lower_ascii()}.")
  }

  <li class="chase" tabindex="-1">
    <div><a href="/book/{member.id}">{member.name}</a><small>"Peg {member.peg}"</small></div>
    <PhoneLink phone={member.phone}/>
    <span
      class="status letter"
      class.success={member.letter is :sent(_)}
      class.warning={member.letter is :no_address}
      class.danger={member.letter is :failed}
    >
      {letter_words(member.letter)}
    </span>
    <span class="row answers">
      <button class="small" aria-label="{member.name} renews" on.click={await record(:renew)}>
        "Renew"
      </button>
      <button class="small" aria-label="{member.name} rests" on.click={await record(:rest)}>
        "Rest"
      </button>
      <button class="small" aria-label="{member.name} leaves" on.click={await record(:leave)}>
        "Leave"
      </button>
    </span>
  </li>
}

fn letter_words(status: LetterStatus) -> Text {
  match status {
    :no_address => "No address"
    :no_letter => "No working letter"
    :waiting => "Letter waiting to go"
    :sent(day) => "Letter sent {locale.date(day)}"
    :failed => "Letter failed"
  }
}
