# The Couriers' Red Lights

A logic puzzle. Every traffic light downtown has lost its timing, and all that you have to go on is
the couriers' reports: their routes, when they left, when they arrived, and the odd complaint.

It's a web page written in Stet, whose pages are experimental. It has only been tried in Chromium.

    stet run --watch    # serves it at http://127.0.0.1:8080
    stet test           # the page's tests need Chromium
    stet prove

## How to play

- **Pick a report.** The map shows its route. The diagram of distance against time shows the
  earliest and latest progress that the report and your notes allow. The gray area behind them is
  what your notes alone allow.
- **Fill in each junction's starting beat,** with the keypad or by pressing or dragging its strip in
  the diagram. Pointing at a beat tries it without writing it down. Cross out beats as you rule them
  out, and the last one left is your answer.
- **Hint** names a trip and the beats that it rules out, and says why. If you've made a mistake, it
  points that out first.
- When every junction is right, all the traffic runs together, and you can pause it or wind it back.

There are four districts, of 4 to 16 lights, each with numbered puzzles. The address names the
puzzle, so you can send it to a friend. The browser keeps your notes on the latest 100 puzzles of
each district. "How to play" lists the keys.

## The rules

1. Every signal repeats six beats, 0 to 5. From its starting beat, east–west is green for three, and
   then north–south is for three.
2. Each block takes one beat, including the one from the first shop and the one to the last.
3. A courier waits exactly until green, and never for another courier.
4. Every report is true. A complaint gives a junction, and sometimes the length of the wait.
5. Trips are added until every signal is fixed.

The brief left some things open, which were decided like this. A courier obeys the light of the
street that they come in by, even to turn. Silence about a junction doesn't mean that it was green.
No route passes a junction twice. A signal only counts as fixed when that can be deduced by reading
one trip at a time, so nobody has to guess.

## What's proved

These are claims in site/src/rules. They're about calls that return, so they don't say that making a
puzzle ever finishes, or that nothing panics.

- Just one street is green at a time, and east–west has the three beats from the start.
- A wait ends on the first green beat, and the next block takes one beat.
- A puzzle's solution explains every arrival and complaint, and no other timing does.
- A full set of answers is accepted just when it explains every trip. Reading those answers from the
  player's notes is only tested.
- While the notes leave the solution open, no trip rules out a right beat. Choosing a hint from
  what's ruled out, and wording it, are only tested.
- While the notes leave the solution open, the times that are found for each stop include the
  courier's real time. Taking the earliest and latest, and drawing them, are only tested.
- A junction always has a beat that isn't crossed out.

## What's only tested

- Puzzles get made, with routes that follow the streets, and can be solved one trip at a time.
- The definition of "explains" that the proofs use is right, and what a trip rules out and the
  diagram's times are exact. They're compared with a separate model that tries every open timing of
  a three-junction trip.
- Following the hints solves the puzzle, from generated notes that may be wrong.
- The page itself: its words and figures, chosen pixels of the map and the diagram, dragging, the
  keys, undo, saving, two tabs at once, and a phone's layout.

## The code

In site/src, rules/ has the puzzle with no page in it, draw/ paints the canvases, and views/ has the
markup. The state is in game.stet and replay.stet.

A district and a number must keep giving the same puzzle, since links and saved notes depend on it.
A test pins one puzzle of each district.

The page uses Stet's look, icons, dialog, tooltips, shortcuts and undo. It leaves two parts that
might have fitted. The reports are a short list of buttons with nothing to sort or filter, which
becomes a sideways strip on a phone, so they aren't an extra/data_table. The districts use the
look's segmented buttons and not widgets/tabs, whose arrow keys would change the puzzle when they
should move round the map.
