// A peg on the wall. A swimmer's woolly hat hangs on it, and an outline means that one is missing.
import ../../src/hut { PegUse }

pub view PegDrawing(use: PegUse) {
  <svg class="use-{use.name}" viewBox="0 0 64 72" aria-hidden="true">
    <circle class="knob" cx="32" cy="8" r="5"/>
    <g class="hat">
      <path d="M12 56C11 36 19 25 32 25s21 11 20 31z"/>
      <circle cx="32" cy="20" r="6.5"/>
      <rect x="9" y="55" width="46" height="13" rx="4"/>
    </g>
    match use {
      :renewed | :lent => <path
        class="knit"
        d="M15 46l5.7-6 5.6 6 5.7-6 5.7 6 5.6-6 5.7 6M17 59v5M24.5 59v5M32 59v5M39.5 59v5M47 59v5"
      />
      :resting => <path class="sign" d="M31 34a7.5 7.5 0 1 0 8.5 9A6.5 6.5 0 0 1 31 34z"/>
      :free => <path class="sign" d="M32 36v12M26 42h12"/>
      :undecided => <path class="sign" d="M27.5 38c0-5.5 9-5.5 9 0 0 3.5-4.5 3-4.5 7M32 49.5v.1"/>
    }
  </svg>
}
