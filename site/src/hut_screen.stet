// The wall of the changing hut, with a peg for each place in the club.
import icons { Icon }
import widgets/dialog
import widgets/menus
import ../../share/winters { winter_name }
import ../../src/hut { PegUse, ShownPeg }
import ./layout { Shell }
import ./peg_drawing { PegDrawing }

view HutScreen(year: Int? = none) at "/hut" in Shell {
  live wall = await Server.hut.in_season(year)

  // A year and a peg, as they were shown when "Take down" was pressed.
  var to_take_down: (Int, ShownPeg)? = none

  <title>"The hut"</title>
  <header>
    <hgroup>
      <h1>"The hut"</h1>
      if not @wall.years.is_empty() {
        <p>
          "{@wall.pegs.size.with_noun("peg", "pegs")} in {winter_name(@wall.year)}. {@wall.waiting.with_noun("person is", "people are")} waiting now."
        </p>
      }
    </hgroup>
    if @wall.years.size > 1 { <SeasonMenu years={@wall.years}/> }
    if @wall.may_change and not @wall.years.is_empty() {
      <button on.click={await Server.hut.add_peg(@wall.year)}>
        <Icon name={icons.plus}/>"Add a peg"
      </button>
    }
  </header>
  if @wall.years.is_empty() {
    <p class="empty">"The book hasn't been started yet."</p>
    return
  }
  <div class="row legend">
    for use in PegUse.all {
      <span class="badge tinted tint-{use.name}">
        "{use_words(use)}: {@wall.pegs.count(peg => peg.use == use)}"
      </span>
    }
  </div>
  <ol class="wall">
    for peg in @wall.pegs {
      <PegTile
        peg={peg}
        may_change={@wall.may_change}
        on.take_down={@to_take_down = (@wall.year, peg)}
      />
    }
  </ol>
  if @to_take_down is some((shown_year, peg)) {
    <TakeDownDialog year={shown_year} peg={peg} on.close={@to_take_down = none}/>
  }
}

view SeasonMenu(years: List<Int>) {
  <menus.Menu>
    view label() { "Other winters" <Icon name={icons.chevron_down}/> }
    for year in years {
      <menus.MenuLink href="/hut?year={year}">{winter_name(year)}</menus.MenuLink>
    }
  </menus.Menu>
}

view PegTile(peg: ShownPeg, may_change: Bool, on.take_down) {
  <li class="tint-{peg.use.name}">
    <span class="plate">"{peg.number}"</span>
    <PegDrawing use={peg.use}/>
    if (peg.borrower else peg.holder) is some(name) { <strong>{name}</strong> }
    <small>{caption(peg)}</small>
    if may_change and peg.use is :free {
      <button class="link small" aria-label="Take down peg {peg.number}" on.click={on.take_down()}>
        "Take down"
      </button>
    }
  </li>
}

// `dialog.confirm` would go with the peg's button, without saying that the peg has changed hands.
view TakeDownDialog(year: Int, peg: ShownPeg, on.close) {
  fn confirm() {
    on.close()
    await Server.hut.take_down(year, peg.number, peg.holder_id)
  }

  <dialog.AlertDialog aria-label="Take down peg {peg.number}?" on.close={on.close()}>
    <h2>"Take down peg {peg.number}?"</h2>
    <p>"The club will have one place fewer."</p>
    <footer>
      <button on.click={on.close()}>"Cancel"</button>
      <button class="danger" on.click={await confirm()}>"Take it down"</button>
    </footer>
  </dialog.AlertDialog>
}

fn caption(peg: ShownPeg) -> Text {
  match (peg.use, peg.holder) {
    (:lent, some(lender)) => "On loan from {lender}"
    (:free, some(_)) => "Leaving"
    else => use_words(peg.use)
  }
}

table use_words(use: PegUse) -> Str {
  :renewed   => "Swimming"
  :lent      => "On loan"
  :resting   => "Resting"
  :free      => "Free for good"
  :undecided => "No answer yet"
}
