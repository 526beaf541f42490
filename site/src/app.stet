import ./views/keypad { Keypad }
import ./views/town_map { TownMap }

view Page() {
  <div class="dark page">
    <h1>"The Couriers’ Red Lights"</h1>
    <main>
      <div class="town"><TownMap/><Keypad/></div>
    </main>
  </div>
}
