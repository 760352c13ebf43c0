// A heading over a picture of the club: the red hut, the pier, and the hole in the ice.

pub view Banner(children: view()) {
  <div class="banner">
    <hgroup>children()</hgroup>
    <svg viewBox="-1120 0 1600 220" preserveAspectRatio="xMaxYMax slice" aria-hidden="true">
      <circle cx="190" cy="58" r="20" fill="#fdeccb"/>
      for tree in 0..18 {
        <path
          transform="translate({470 - tree * 23} 160) scale({0.55 + F64(tree * 7 % 5) * 0.15})"
          d="M0-70l13 26h-6l13 22h-7l13 24h-52l13-24h-7l13-22h-6z"
          fill="#1b3f5e"
        />
      }
      <path d="M-1120 206C-500 214-260 200 0 162c90-12 300-10 480-8v66h-1600z" fill="#e8f1f8"/>
      <Hut/>
      <IceHole/>
    </svg>
  </div>
}

view Hut() {
  <path
    d="M387 76c-9-12 9-18 1-32"
    fill="none"
    stroke="#9db9cf"
    stroke-width="5"
    stroke-linecap="round"
  />
  <path d="M381 82h12v26h-12z" fill="#4a3c38"/>
  <path d="M305 170v-48l52-32 52 32v48z" fill="#a93a26"/>
  <path
    d="M297 125l60-37 60 37"
    fill="none"
    stroke="#fff"
    stroke-width="9"
    stroke-linecap="round"
    stroke-linejoin="round"
  />
  <path d="M322 170v-38h21v38" fill="#71241a" stroke="#fff" stroke-width="2.5"/>
  <path
    d="M366 130h26v22h-26zM379 130v22M366 141h26"
    fill="#ffd27a"
    stroke="#fff"
    stroke-width="2.5"
  />
}

view IceHole() {
  <ellipse cx="170" cy="194" rx="62" ry="15" fill="#174a70" stroke="#c3dbec" stroke-width="4"/>
  <path d="M320 170h26l-98 28h-34z" fill="#c49a63"/>
  <path
    d="M212 201v-19q5-7 10 0v12M226 203v-19q5-7 10 0v12"
    fill="none"
    stroke="#5d6b78"
    stroke-width="2"
  />
  <ellipse cx="160" cy="196" rx="22" ry="5" fill="none" stroke="#6fa3c7" stroke-width="1.5"/>
  <circle cx="160" cy="188" r="9" fill="#f2bfa0"/>
  <path d="M150 186a10 12 0 0 1 20 0z" fill="#e2632f"/>
  <circle cx="160" cy="172" r="3.5" fill="#e2632f"/>
}
