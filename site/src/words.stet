// How the page words the book's cases and values.
import ../../src/peg { Choice }
import ../../src/state { Outcome }
import ../../src/turns { Kind }

pub table choice_words(choice: Choice) -> Str {
  :undecided => "No answer yet"
  :renew     => "Renewed"
  :rest      => "Resting"
  :leave     => "Leaving"
}

pub table kind_words(kind: Kind) -> Str {
  :permanent => "a permanent place"
  :winter    => "a winter on loan"
}

pub table outcome_words(outcome: Outcome) -> Str {
  :no_answer   => "No answer"
  :thinking    => "Thinking it over"
  :declined    => "Said no"
  :passed_over => "Passed over"
}

pub view PhoneLink(phone: Str) {
  if phone.is_blank() {
    <span class="muted">"No number"</span>
  } else {
    <a class="phone" href="tel:{phone.replace(" ", "")}">{phone}</a>
  }
}
