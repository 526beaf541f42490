// The title, the choice of puzzle, and the buttons that act on all of it.
import icons { Icon }
import widgets/dialog
import ../game
import ../rules/level { Level }
import ../rules/town { District }
import ./help { Help }

pub view TopBar() {
  var shows_help = false

  <header>
    <h1><img src="/icon.svg" alt=""/>"The Couriers’ Red Lights"</h1>
    <div class="series">
      <div class="segmented" role="group" aria-label="District">
        for district in District.all {
          <button
            aria-pressed={district == game.id.district}
            data-tip="{district.junction_count()} lights"
            on.click={game.open_district(district)}
          >
            {district.label}
          </button>
        }
      </div>
      <div class="segmented" role="group" aria-label="Level">
        for level in Level.all {
          <button aria-pressed={level == game.id.level} on.click={game.open_level(level)}>
            {level.label}
          </button>
        }
      </div>
    </div>
    <div class="cluster">
      <Tool
        label="Previous number"
        disabled={game.id.number == 1}
        on.click={game.open(game.id.plus(-1))}
      >
        <Icon name={icons.chevron_left}/>
      </Tool>
      <span id="number">"No. {game.id.number}"</span>
      <Tool label="Next number" on.click={game.open(game.id.plus(1))}>
        <Icon name={icons.chevron_right}/>
      </Tool>
    </div>
    <div class="cluster tools">
      <Tool label="Undo" disabled={not game.can_undo} on.click={game.step_back()}>
        <Icon name={icons.undo_2}/>
      </Tool>
      <Tool label="Redo" disabled={not game.can_redo} on.click={game.step_forward()}>
        <Icon name={icons.redo_2}/>
      </Tool>
      <Tool label="Start over" disabled={game.is_blank} on.click={await ask_to_start_over()}>
        <Icon name={icons.eraser}/>
      </Tool>
      <button on.click={@shows_help = true}>"How to play"</button>
    </div>
  </header>
  if @shows_help { <Help on.close={@shows_help = false}/> }
}

fn ask_to_start_over() {
  if await dialog.confirm(
    "Start over?",
    detail: "This erases your notes on this puzzle.",
    accept: "Erase my notes",
    decline: "Keep them",
    is_destructive: true,
  ) {
    game.start_over()
  }
}

view Tool(label: Str, children: view(), ...button) {
  <button class="ghost icon" aria-label={label} data-tip={label} ...>children()</button>
}
