import widgets/dialog
import widgets/tooltips
import ./game
import ./keys
import ./views/coach { Coach }
import ./views/finale { Finale }
import ./views/keypad { Keypad }
import ./views/reports { Reports }
import ./views/study { Study }
import ./views/top_bar { TopBar }
import ./views/town_map { TownMap }

claim before game.start_over() { dialog.confirm returned true }

view Page() {
  <div class="dark page" on.keydown={keys.press(event)}>
    <TopBar/>
    <main>
      <Reports/>
      <div class="town"><TownMap/><Keypad/></div>
      <div class="desk">
        <Study/>
        if game.is_solved { <Finale/> } else { <Coach/> }
      </div>
    </main>
    <dialog.ConfirmDialog/>
    <tooltips.Tooltips/>
  </div>
}
