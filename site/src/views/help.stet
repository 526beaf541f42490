import icons { Icon }
import widgets/dialog
import widgets/shortcuts
import ../keys
import ../rules/signal { Street, all_beats, is_green }

const example_start = 2

pub view Help(on.close) {
  <dialog.Dialog class="help" aria-label="The rules" on.close={on.close()}>
    <h2 tabindex="-1" autofocus>"The lights have lost their timings"</h2>
    <p>
      "Every signal repeats six beats, numbered 0 to 5, so times 0, 6 and 12 are all beat 0. From its "
      <strong>"starting beat"</strong>
      ", east–west has three beats of green, and then north–south has three. This one starts on {example_start}:"
    </p>
    <div class="cycle">
      for street in Street.all {
        <span>{street.label}</span>
        for beat in all_beats {
          <b class.green={is_green(example_start, street, beat)}>"{beat}"</b>
        }
      }
    </div>
    <ul>
      <li>"Each block takes one beat, even the first and the last."</li>
      <li>
        "A courier obeys the light of the street they come in by, even to turn, and goes the moment it’s green. Nobody holds up anyone else."
      </li>
      <li>"Every complaint is true, but many waits go unmentioned."</li>
      <li>"There’s just one answer, and you never need to guess."</li>
    </ul>
    <p>
      "The diagram shows the earliest and latest that the courier could have been anywhere, given the report and your notes. "
      "A slope is riding, and a level line is waiting. "
      <strong>"If both lines wait until the same time, that’s when green begins."</strong>
      " Press the strip there, or drag it. If a trip only narrows a light down, cross out beats and try another."
    </p>
    <p>
      "A report marked "
      <strong><Icon name={icons.message_square_more}/>" Has more to tell"</strong>
      " rules out a beat that your notes still allow, so it’s one to read next. One that’s just “Open”, with a dashed circle, has nothing to add until your notes change. "
      "The mark goes by what you’ve written, right or wrong."
    </p>
    <p>
      "When you’ve finished with a report, "
      <strong>"Set aside"</strong>
      " or the key s shrinks it to a name, which the keys n and p skip. You can still pick it, and then “Bring back” or s makes it whole. "
      "Its mark shows whenever it has more to tell, or is contradicted. "
      "It still counts, and your notes don’t change. All the reports come back when you reload, open another puzzle or start over."
    </p>
    <p>
      "Every district has Normal and "
      <strong>"Hard"</strong>
      " puzzles, each with its own notes. On Hard, no report gives a light away by itself, and none is spare. "
      "You’ll have to cross out beats and come back to reports, but still never guess."
    </p>
    <p>
      "This browser keeps your notes on every puzzle, and the page says so if it runs out of room. “Start over” asks first, and erases only this puzzle’s."
    </p>
    <details>
      <summary>"Keyboard"</summary>
      <p>
        "A digit goes to the selected junction. The map is one stop for Tab, and the arrows move about it. "
        "After x, the keypad says “Crossing out” and waits for a digit, however long you take. Escape, a second x, any other key or a click ends the wait."
      </p>
      <shortcuts.Sheet commands={keys.summary}/>
    </details>
    <footer><button class="primary" on.click={on.close()}>"Got it"</button></footer>
  </dialog.Dialog>
}
