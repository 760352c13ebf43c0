// The wall of the changing hut, with a peg for each place in the club.
import icons { Icon }
import widgets/dialog
import widgets/menus
import ../../share/winters { winter_name }
import ../../src/hut { PegUse, ShownPeg }
import ./layout { Shell }
import ./peg_drawing { PegDrawing }

view HutScreen(year: Int? = none) at "/hut" in Shell {
  live wall = await Server.hut.in_season(year)

  <title>"The hut"</title>
  <header>
    <hgroup>
      <h1>"The hut"</h1>
      if not @wall.years.is_empty() {
        <p>
          "{@wall.pegs.size.with_noun("peg", "pegs")} in {winter_name(@wall.year)}. {@wall.waiting.with_noun("person is", "people are")} waiting now."
        </p>
      }
    </hgroup>
    if @wall.years.size > 1 { <SeasonMenu years={@wall.years}/> }
    if @wall.may_change and not @wall.years.is_empty() {
      <button on.click={await Server.hut.add_peg(@wall.year)}>
        <Icon name={icons.plus}/>"Add a peg"
      </button>
    }
  </header>
  if @wall.years.is_empty() {
    <p class="empty">"The book hasn't been started yet."</p>
    return
  }
  <div class="row legend">
    for use in PegUse.all {
      <span class="badge tinted tint-{use.name}">
        "{use_words(use)}: {@wall.pegs.count(peg => peg.use == use)}"
      </span>
    }
  </div>
  <ol class="wall">
    for peg in @wall.pegs {
      <PegTile peg={peg} year={@wall.year} may_change={@wall.may_change}/>
    }
  </ol>
}

view SeasonMenu(years: List<Int>) {
  <menus.Menu>
    view label() { "Other winters" <Icon name={icons.chevron_down}/> }
    for year in years {
      <menus.MenuLink href="/hut?year={year}">{winter_name(year)}</menus.MenuLink>
    }
  </menus.Menu>
}

view PegTile(peg: ShownPeg, year: Int, may_change: Bool) {
  <li class="tint-{peg.use.name}">
    <span class="plate">"{peg.number}"</span>
    <PegDrawing use={peg.use}/>
    if (peg.borrower else peg.holder) is some(name) { <strong>{name}</strong> }
    <small>{caption(peg)}</small>
    if may_change and peg.use is :free {
      <button
        class="link small"
        aria-label="Take down peg {peg.number}"
        on.click={await take_down(year, peg.number)}
      >
        "Take down"
      </button>
    }
  </li>
}

fn take_down(year: Int, number: Int) {
  is_sure = await dialog.confirm(
    "Take down peg {number}?",
    detail: "The club will have one place fewer.",
    accept: "Take it down",
    is_destructive: true,
  )
  if is_sure { await Server.hut.take_down(year, number) }
}

fn caption(peg: ShownPeg) -> Text {
  match (peg.use, peg.holder) {
    (:lent, some(lender)) => "On loan from {lender}"
    (:free, some(_)) => "Leaving"
    else => use_words(peg.use)
  }
}

table use_words(use: PegUse) -> Str {
  :renewed   => "Swimming"
  :lent      => "On loan"
  :resting   => "Resting"
  :free      => "Free for good"
  :undecided => "No answer yet"
}
