# The Couriers' Red Lights

A logic puzzle. Every traffic light downtown has lost its timing, and all that you have to go on is
the couriers' reports: their routes, when they left, when they arrived, and the odd complaint.

It's a web page written in Stet, whose pages are experimental. It has only been tried in Chromium.

    stet run --watch    # serves it at http://127.0.0.1:8080
    stet test --scripts # the page's tests need Chromium
    stet prove

## How to play

- **Pick a report.** The map shows its route. The diagram of distance against time shows the
  earliest and latest progress that the report and your notes allow. The gray area behind them is
  what your notes alone allow.
- **Fill in each junction's starting beat,** with the keypad or by pressing or dragging its strip in
  the diagram. Pointing at a beat tries it without writing it down. Cross out beats as you rule them
  out, and the last one left is your answer.
- **Or use the keys.** The arrows move about the map, a digit fills in a beat, and `x` and then a
  digit crosses it out.
- **Look for "Has more to tell".** An open report has that mark, a speech bubble, when reading it
  alone against your notes rules out a beat that they still allow. It goes by what you've written,
  right or wrong, and never by the solution or a beat that you're only trying.
- **Set a report aside** when you've finished with it, by the button in its trip's panel or by `s`.
- **Hint** names a trip and the beats that it rules out, and says why. If the courier came on the
  north–south street, it adds that this turns green three beats after the start. If you've made a
  mistake, it points that out first.
- When every junction is right, all the traffic runs together, and you can pause it or wind it back.

There are four districts, of 4 to 16 lights, each with a Normal and a Hard level of 999,999 numbered
puzzles. Changing the level keeps the district, and the other way round, and either goes to the
puzzle that was last open there, or else No. 1. "How to play" lists the keys.

The address names the puzzle, so you can send it to a friend. A Hard one's ends in `&level=hard`, and
no level, or any other, means Normal. An address that names no puzzle opens the last one, at its own
level. A puzzle that you reach by a link, a reload, Back or Forward counts as opened, as by a button.

## Your notes, and where they go

These must always hold:

- Nothing that you do on one puzzle erases your saved notes on another, however many you've played.
- Your notes change only as you meant them to, and an earlier note never replaces a later one,
  within the first of the limits below.
- The puzzle that you last opened is remembered, however you reached it.
- When a junction has the focus, it's the selected one.
- A digit crosses out just when the keypad says that it will.
- Every Hard puzzle has one solution, needs no guess, and meets the five rules for Hard below.
- A district, level and number always give the same puzzle, and every old link and saved note opens
  the puzzle that it did before.
- A report, aside or not, says that it has more to tell, or is contradicted, just when that's so.
- Setting a report aside, or bringing it back, never changes your notes, the hint that you get, or
  whether the puzzle is solved.
- Every report can be picked and brought back, by mouse, touch or keyboard.

**Every puzzle's notes are kept.** If the browser runs out of room, the page says that they couldn't
be saved, and deletes nothing to make room. Once there's room, the next mark saves this puzzle's
notes as they show, keeps what other tabs have saved, and takes the notice away. It also saves
what you wrote on other puzzles meanwhile. If another tab has written on the same puzzle, you get
both tabs' notes. Of the puzzles that you only looked at, just the latest for each district and
level is remembered. Normal and Hard No. 7 are different puzzles, each with its own notes, and notes
from before there were levels are Normal's.

**The last thing that you did at a junction wins,** in whichever tab, and whenever it's saved.
Clearing, Undo and Redo count, and so does a mark that leaves the note as it was. "Start over" and
"Show the solution" count at every junction.

**"Start over" asks first.** "Keep them" or Escape changes nothing, not even a hint or Undo. "Erase
my notes" is one step to undo.

**A stray press does nothing.** A touch on the diagram while the page is coasting from a flick, or
within 0.15 s of that, only stops the page. When a press closes a dialog, or dismisses the notice,
another in the same place within half a second is taken for the second half of a double tap or
click, whatever it lands on.

**The map is one stop for Tab.** Tab lands on the selected junction from either side, the arrows
move about, and the next Tab leaves with the selection unchanged. While the focus is in the map it
goes with the selection, as when a hint moves that. Only the arrows bring it there from elsewhere.

**`x` waits for its digit,** however long that takes. Meanwhile the keypad says "Crossing out: type
a beat", and a screen reader is told. The next digit from 0 to 5 crosses out, or takes a
crossing-out back, and ends the wait even if that beat is the last one left. Escape or a second `x`
ends it and writes nothing. Any other key, a click or a touch ends it and then does what it always
does, so a click on one of the keypad's beats still fills it in. Shift, Ctrl, Alt or Meta alone
doesn't end it, and a held `x` is one press.

**A report that's set aside** keeps its place in the list, and shrinks to the courier's name,
dimmed, in half the room or less. Beside the name it has the mark "Has more to tell" or
"Contradicted", undimmed, whenever a whole report would, and no other. A screen reader is told both.
Any report can be set aside, at either level and once the puzzle is solved. It stays selected, and
picking it later shows its route and diagram but doesn't bring it back, nor does a hint that names
it. "Bring back" or `s` does, and a held `s` is one press. `n` and `p` skip it, and leave the
selection alone if there's no other report to go to. Tab still stops at it, the tally still counts
it, and its courier still rides in the traffic.

**Setting aside isn't a note.** Undo and Redo pass it by, a hint that's showing stays, and nothing is
saved or shared with another tab. All the reports come back when you reload, open another puzzle or
erase your notes with "Start over", and undoing that only brings back the notes.

## Limits

- Where the page can't know which of two notes came last, the saved one wins. Notes carry the time
  by the device's clock, so a tab that was frozen can usually still tell. It can't if the times are
  equal, if the clock is behind its unsaved note, or if the other tab runs an older page, which saves
  no times. A change that such a page made and took back while this tab was frozen goes unnoticed,
  and so does a clock that was put back and has since caught up.
- Leaving a puzzle ends its Undo.
- A dismissed "couldn't be saved" stays away for that spell.
- A damaged save blanks its level without a message.
- A light high-contrast theme isn't supported.
- A phone can't show the traffic and its slider together.
- Opening a solved puzzle may scroll the page.

## The rules

1. Every signal repeats six beats, 0 to 5. From its starting beat, east–west is green for three, and
   then north–south is for three.
2. Each block takes one beat, including the one from the first shop and the one to the last.
3. A courier waits exactly until green, and never for another courier.
4. Every report is true. A complaint gives a junction, and sometimes the length of the wait.
5. Trips are added until every signal is fixed.

The brief left some things open, which were decided like this. A courier obeys the light of the
street that they come in by, even to turn. Silence about a junction doesn't mean that it was green.
No route passes a junction twice. A signal only counts as fixed when that can be deduced by reading
one trip at a time, so nobody has to guess.

A Hard puzzle keeps all of those rules, and five more:

1. No report gives a light away. Read alone with blank notes, each leaves at least two beats at
   every junction on its route.
2. No report is spare. Without any one, reading the rest one at a time no longer fixes every light.
3. From blank notes, it takes at least three rounds. A round reads each report against the notes as
   they stood when the round began, and crosses out all that they rule out.
4. At least half of its trips have some waiting.
5. Its solution differs from Normal's for that district and number.

It opens within a second.

## What's proved

These are claims in site/src/rules, one function's in draw/chart.stet, and one in app.stet. They're
about calls that return, so they don't say that making a puzzle ever finishes, or that nothing
panics. Apart from the one about "Start over", they stop at values: no claim covers the page's
state, its words or its pixels, or what the browser stores. A *timing* is a starting beat for every
junction, and a beat or a timing is *open* if the player's notes allow it.

**Signals and puzzles**

- Just one street is green at a time, and east–west has the three beats from the start.
- A wait ends on the first green beat, and the next block takes one beat.
- A puzzle's solution explains every arrival and complaint, and no other timing does.
- Nobody has to guess. While the notes are right but unfinished, there's a trip that rules out
  another beat by itself, whatever order the trips were read in.
- A puzzle's trips go from shop to shop a block at a time, name the street that leads into each
  junction, and pass no junction twice. Where the shops and junctions stand is only tested.
- All of that holds at both levels, and a Hard puzzle meets the five rules for Hard. That it opens
  within a second was only measured: the slowest that were found load in 0.3 s in Chromium.

**Notes and the win**

- A junction always has a beat that isn't crossed out. What each key of the keypad does to a note
  is only tested.
- The player wins just when their notes leave one beat at each junction, and those explain every
  trip.
- "Start over" only goes ahead after a yes in a dialog.

**Saving**

The *shelf* is the list of puzzles and their notes that the page saves.

- A puzzle's notes, and their times, come off the shelf as they were put there.
- Putting them there loses no notes on another puzzle, however many there are, nor the time of an
  erasing. Splitting the shelf by level and joining it again loses no notes.
- It leaves at most one puzzle that was only looked at for that district and level, and removes none
  from any other.
- When a tab catches up on its failed saves, the puzzles that it hasn't had open since its last good
  save keep their notes.
- When one puzzle's unsaved notes are merged with the saved ones, a saved note only gives way to a
  note with a later time, or to one that was written over it or has beaten it before. A saved note
  with no time counts as that same one if it reads the same.
- The unsaved note is kept if nothing was saved there since. It's also kept if what was saved has an
  earlier time, unless the clock is now behind it. One that gives way is forgotten.

The rest of saving is only tested: that the page reads the newest shelf, gives each deed its time
and its junctions, merges the right versions and stores the result, and which puzzle it reopens.

**Hints**

- There's a hint just when the puzzle isn't solved. Finding one always ends, and can't panic unless
  it runs out of stack.
- While the notes have a mistake, the hint is about a mistake, and it never calls a right note wrong.
- With no mistake, it names a trip, a junction on its route, and just the open beats that the trip
  rules out there, at least one. The waits that it lists are just those that the report and the
  notes allow.
- A wrong answer is blamed on a trip that couldn't have gone as reported with that beat, were the
  rest of its route right. The hint asks for more of the route just when the player's right notes
  aren't yet enough for that trip to show it.
- Following a hint never loses a right beat that's open. One about a mistake takes the wrong answer
  back or clears the junction, and any other removes just the beats that it names. That taking
  an answer back leaves the junction's other beats as they were is only tested.

**Reports and the diagram**

- A report is contradicted just when no open timing explains it. Any other is explained if its route
  is filled in, has more to tell if it rules out an open beat on its route, and is otherwise "Open".
  That the marks go by the written notes, and not a beat that's being tried, is only tested.
- The reason for a contradiction is true. "Too early" and "too late" give the latest or the earliest
  arrival that the notes allow. A complaint that's blamed is the first that can't be squared with
  the notes and the complaints before it. "Couldn't ride as reported" is only given when none of
  those applies.
- For a trip of any length, the gray area has just the times at each stop that the notes allow, and
  the colored band just those that the report allows too. Their edges are the earliest and the
  latest of those times, and the time axis has room for every ride.
- A strip is green or red just when all of its open starts agree.
- The next or previous report is the nearest other one that isn't set aside, going round the list,
  and there's none just when all the others are aside. That `n` and `p` go there is only tested.

## What's checked as it runs

- A trip that passes a junction twice can't be built.
- If any saved note is damaged, or crosses out all six beats, the page starts with no notes at that
  level. The browser keeps the old text under another key.
- The page has to pass the rules one note for each junction, and a trip of that district.

## What's only tested

- Puzzles get made, and a number keeps its puzzle. Fingerprints pin the routes, times, complaints
  and solutions of 27 puzzles in each district at each level, and five are read back in the browser.
  Runs outside the tests made all 999,999 of each, and none had more than 27 trips.
- Hard Nos. 1 to 100 and 999,999 of each district are checked against the five rules by a separate
  model. On each, the first hint fills nothing in, and the hints solve it.
- Old links and notes open the Normal puzzle, and each level and district remembers its place,
  through shuffled links, buttons and marks. A script tries Back to a page that the browser kept.
- The definition of "explains" that the proofs use is right. It's compared with a separate model
  that tries every open timing of a trip past one to five lights, as are what a trip rules out, the
  diagram's times, and a report's mark and reason.
- Following the hints solves the puzzle, from generated notes that may be wrong. Every single wrong
  answer in twelve puzzles is tried against the model, and an evident mistake comes before others.
- The words of each kind of hint and of each reason, and that a hint goes when its notes change.
  The beats that a deduction's words rule out are compared with the model, through 36 puzzles.
- The page itself: its words and figures, chosen pixels of the map, the diagram and the traffic,
  dragging, a touch that turns into a scroll, the keys (held down too), undo, saving, two tabs at
  once, a tab that missed another's save, and a phone's layout.
- After the browser resets its graphics, the map and the diagram redraw themselves. A script restarts
  Chromium's graphics process, and compares each canvas with how it was.
- Stray presses: a double press by mouse and by finger on each dialog's buttons, and over the
  controls beside the help, and a touch as a scroll ends. A script in test/ stops a real flick on a
  strip, in Chromium with an emulated touch screen. No real phone has been tried.
- A wait's label is beside its junction's lines and clear of them, on generated trips and notes at
  four sizes. Where the row of beats would run together, it has just those under the even times.
- After a spell with no room, one mark leaves the same notes as if there had always been room.
  Unsaved notes are also compared with a model in which the last thing done at a junction wins, as
  three tabs write, clear and erase while room comes and goes, and beside a tab that saves no times.
- A junction that has the focus is the selected one, and a digit crosses out just when the keypad
  says so. Both are tried on generated presses. The message is in a status region, but no real
  screen reader has been tried.
- Setting a report aside: its size and its name for a screen reader, what brings it back and what
  doesn't, and picking it by mouse, touch and keyboard. A shuffled game at each level, with `s`
  pressed after every key, has the same notes, hints, saves and win as that game without. Through
  another, each small report's mark is compared with the whole one's.

## The code

In site/src, rules/ has the puzzle with no page in it, draw/ paints the canvases, and views/ has the
markup. The state is in game.stet, keys.stet, presses.stet and replay.stet. rules/honesty.stet
defines what a hint has to mean, rules/hard.stet what makes a puzzle Hard, and rules/proofs/ has the
longer lemmas. The proofs/ folder at the top is `stet prove`'s own. The scripts in test/ drive
Chromium where a page test can't.

A Hard puzzle is made like a Normal one, from trips that give no light away. Then the spare trips
are dropped, and if what's left breaks a rule, it starts again from a new solution.

Normal's notes are saved where they were before there were levels. Hard's have a key of their own, so
that a tab still running the older page can't mix them up, and a third key has the last level.
Each puzzle is saved with the times of its notes, which an older page skips. An erased one stays on
the shelf as just its name and that time.

A district, a level and a number must keep giving the same puzzle, since links and saved notes depend on it.
If a fingerprint in puzzle.tests changes, mend the generator and not the test.

The page uses Stet's look, icons, dialog, tooltips, shortcuts and undo. It leaves two parts that
might have fitted. The reports are a short list of buttons with nothing to sort or filter, which
becomes a sideways strip on a phone, so they aren't an extra/data_table. The districts and levels
use the look's segmented buttons and not widgets/tabs, whose arrow keys would change the puzzle when
they should move round the map.
