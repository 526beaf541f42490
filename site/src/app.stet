import widgets/dialog
import ./game
import ./views/coach { Coach }
import ./views/finale { Finale }
import ./views/keypad { Keypad }
import ./views/reports { Reports }
import ./views/study { Study }
import ./views/town_map { TownMap }

view Page() {
  <div class="dark page">
    <h1>"The Couriers’ Red Lights"</h1>
    <main>
      <Reports/>
      <div class="town"><TownMap/><Keypad/></div>
      <div class="desk">
        <Study/>
        if game.is_solved { <Finale/> } else { <Coach/> }
      </div>
    </main>
    <dialog.ConfirmDialog/>
  </div>
}
