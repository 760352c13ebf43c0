// A member's peg, and the three things that they can do with it. The secretary uses it too.
import calls { Seen }
import icons { Icon }
import widgets/dialog
import ../../share/winters { winter_name }
import ../../src/peg { Choice }
import ../../src/renewals { Answer, Place }

// `seen` is the answer that was showing when they chose.
pub data Decision { seen: Seen<Answer>, choice: Choice }

pub view PlacePanel(place: Place, on.choose: Decision) {
  live decision = calls.deciding_on(Answer { year: place.year, choice: place.choice })

  // Even the answer that's showing is sent, since the book may have another by now.
  fn choose(choice: Choice) {
    is_new_leave = choice is :leave and place.choice is not :leave
    if is_new_leave and not await confirm_leaving(place.peg) { return }
    await on.choose(Decision { seen: @decision.seen, choice })
  }

  <div class="choices" role="group" aria-label="This winter">
    <ChoiceButton
      choice={:renew}
      place={place}
      label="Renew"
      disabled={place.was_lent or place.is_held}
      on.click={await choose(:renew)}
    >
      <Icon name={icons.waves}/>
      <small>"Keep the peg, and swim this winter."</small>
    </ChoiceButton>
    <ChoiceButton
      choice={:rest}
      place={place}
      label="Rest for a winter"
      disabled={place.is_held}
      on.click={await choose(:rest)}
    >
      <Icon name={icons.moon}/>
      <small>"Lend the peg to someone who is waiting, and have it back next season."</small>
    </ChoiceButton>
    <ChoiceButton
      choice={:leave}
      place={place}
      label="Leave the club"
      on.click={await choose(:leave)}
    >
      <Icon name={icons.door_open}/>
      <small>"Give the peg up for good, to the next in line."</small>
    </ChoiceButton>
  </div>
  <p class="outcome" role="status">{consequence(place)}</p>
}

view ChoiceButton(choice: Choice, place: Place, label: Str, children: view(), ...button) {
  <button
    class="plain choice tint-{choice.name}"
    aria-label={label}
    aria-pressed={place.choice == choice}
    ...
  >
    <strong>{label}</strong>
    children()
  </button>
}

pub fn confirm_leaving(peg: Int) -> Bool {
  await dialog.confirm(
    "Give up peg {peg} for good?",
    detail: "It can be held for the next in line once they've been rung, which may have happened already. This answer then can't change. Once someone has accepted it, the only way back is the end of the waiting list.",
    accept: "Give it up",
    is_destructive: true,
  )
}

fn consequence(place: Place) -> Text {
  (peg, next) = (place.peg, winter_name(place.year + 1))
  match (place.choice, place.borrower) {
    (:undecided, _) => "There's no answer yet. Peg {peg} is kept until there is."
    (:renew, _) => "Peg {peg} is renewed for {winter_name(place.year)}."
    (:rest, some(name)) => "{name} has peg {peg} for this winter. It comes back in {next}."
    (:rest, none) if place.was_lent =>
      "Peg {peg} has been lent, and is waiting for its next borrower. It comes back in {next}."
    (:rest, none) => "Peg {peg} is free to borrow. It can be taken back until a borrower accepts."
    (:leave, some(name)) => "{name} has peg {peg} for this winter. Then it goes to a new member. For now, the answer can still change to resting."
    (:leave, none) if place.is_held =>
      "Peg {peg} is held for someone who has been rung about it, so the answer can't change now."
    (:leave, none) => "Peg {peg} goes to a new member. The answer can still change, until it's held for someone who has been rung, or someone accepts."
  }
}
