# The Couriers' Red Lights

This is a logic puzzle in a web page. Every traffic light downtown has lost its timing, and you work
out each one's starting beat from the couriers' reports. A report gives a route, when the courier
left and arrived, and sometimes a complaint about waiting.

## The puzzle's rules

1. Every signal repeats six beats, 0 to 5. From its starting beat, east–west is green for three, and
   then north–south is for three.
2. Each block takes one beat, including the one from the first shop and the one to the last. No
   route passes a junction twice.
3. A courier obeys the light of the street that they come in by, even to turn. They wait exactly
   until green, and never for another courier.
4. Every report is true. A complaint gives a junction, and sometimes the length of the wait. Silence
   about a junction doesn't mean that it was green.
5. Trips are added until every signal can be deduced by reading one trip at a time.

There are four districts, of 4 to 16 lights. Each has a Normal and a Hard level, of 999,999 numbered
puzzles each. A Hard puzzle keeps five more rules:

1. No report gives a light away. Read alone with blank notes, each leaves at least two beats at
   every junction on its route.
2. No report is spare. Without any one, reading the rest one at a time no longer fixes every light.
3. From blank notes, it takes at least three rounds. A round reads each report against the notes as
   they stood when the round began, and crosses out all that they rule out.
4. At least half of its trips have some waiting.
5. Its solution differs from Normal's for that district and number.

## How to run it and play

Run this in the project's folder:

    stet run

Then open <http://127.0.0.1:8080/?district=market&puzzle=1>, which is Market 1.

Rosa's report is selected. It says "Left the jazz club at 1, reached the bakery at 5. I lost one
beat at A." A is one block from the bakery, so her light there turned green at time 4. She came on
the north–south street, which turns green three beats after the start, so A starts on 1.

Junction A is selected too, so press **1** on the keypad under the map. A now shows an amber 1. In
the diagram, A's strip is red from time 1 to 4 and green from 4 to 7, and under it the page says
"Rosa’s trip is still possible."

- **Pick a report** to see its route on the map. The diagram of distance against time shows the
  earliest and latest progress that the report and your notes allow. The gray area behind them is
  what your notes alone allow.
- **Fill in a junction's starting beat** with the keypad, or by pressing or dragging its strip in
  the diagram. Pointing at a beat tries it without writing it down. You can also cross out beats as
  you rule them out, and the last one left is your answer.
- **Or use the keys,** which "How to play" lists. The arrows move about the map, a digit fills in a
  beat, `x` and then a digit crosses it out, and `n` and `p` go to the next and previous report.
- **Look at each report's mark,** which is its icon. A speech bubble means "Has more to tell":
  reading that report alone against your notes rules out a beat that they still allow.
- **Set a report aside** when you've finished with it, by the button in its trip's panel or by `s`.
  "Bring back" or `s` makes it whole again.
- **Press "Hint"** if you're stuck, and press the same button again to follow the hint.

When every junction is right, all the traffic runs together, and you can pause it or wind it back.

## Rules that must always hold

- Every Hard puzzle has one solution, needs no guess, and meets the five rules for Hard.
- A district, level and number always give the same puzzle, and every old link and saved note opens
  the puzzle that it did before. Those from before there were levels are Normal's.
- Each puzzle has its own notes, and nothing that you do on one erases your saved notes on another,
  however many you've played. Normal and Hard No. 7 are different puzzles.
- Your notes change only as you meant them to. An earlier note never replaces a later one, in
  whichever tab and whenever it's saved, within the first of the limits below.
- The puzzle that you last opened is remembered, whether you reached it by a button, a link, a
  reload, Back or Forward.
- When a junction has the focus, it's the selected one.
- A digit crosses out just when the keypad says that it will.
- A report, aside or not, says that it has more to tell, or is contradicted, just when that's so.
- Setting a report aside, or bringing it back, never changes your notes, the hint that's showing or
  that you get next, or whether the puzzle is solved.
- Every report can be picked and brought back, by mouse, touch or keyboard.

## The other rules

### Hints

There are three kinds of hint, and one about a mistake comes first.

- A hint about a wrong answer names a trip that rules it out, and gives no reason. It says so if
  that only shows once you know more of the route. "Take it back" crosses that beat out, or clears
  the junction if you had crossed out all the others.
- A hint about a wrong crossing-out names just the junction, and no trip or beat. Following it
  clears the junction.
- With no mistake, a hint names a trip and the beats that it rules out at a junction, and says why.
  If the courier came on the north–south street, it adds that this turns green three beats after the
  start. Following it crosses those beats out.

A hint selects its junction, and its trip if it names one.

### Reports

A report's mark goes by what you've written, right or wrong, and never by the solution or a beat
that you're only trying.

Any report can be set aside, at either level and once the puzzle is solved. It keeps its place in
the list, and shrinks to the courier's name, dimmed, in half the room or less. Only the marks "Has
more to tell" and "Contradicted" show beside the name, and they aren't dimmed. A screen reader is
told that the report is aside, and of its mark.

The report stays selected as it's set aside. Picking it later shows its route and diagram, but
neither that nor a hint brings it back. `n` and `p` skip it, and leave the selection alone if
there's no other report to go to. Tab stops at it, the tally counts it, and its courier rides in the
traffic.

Setting aside isn't a note, so Undo and Redo pass it by, and it isn't saved or shared with another
tab. All the reports come back when you reload, open another puzzle or erase your notes, and undoing
an erasing only brings back the notes.

### Choosing a puzzle

Changing the level keeps the district, and the other way round. Either goes to the puzzle that was
last open there, or else to No. 1. Of the puzzles that you only looked at, just the latest for each
district and level is remembered. A Hard puzzle opens within a second.

The address names the puzzle, so you can send it to a friend. A Hard one's ends in `&level=hard`, and
no level, or any other, means Normal. An address that names no puzzle opens the last one, at its own
level.

### Saving and erasing

If the browser runs out of room, the page says that your notes couldn't be saved, and deletes
nothing to make room. Once there's room, your next change to a note takes the notice away. It saves
this puzzle's notes as they show, and what you wrote on other puzzles meanwhile, and keeps what
other tabs have saved. If another tab has written on the same puzzle, you get both tabs' notes.

Anything that you do to a note counts as writing it at that time, including clearing, Undo, Redo and
a press that leaves it as it was. "Start over" and "Show the solution" count at every junction.

"Start over" asks first. "Keep them" or Escape changes nothing, not even a hint or Undo. "Erase my
notes" is one step to undo.

### Keys and presses

The map is one stop for Tab, which lands on the selected junction from either side, and leaves with
the selection unchanged. While the focus is in the map it goes with the selection, as when a hint
moves that. Only the arrows bring it there from elsewhere.

`x` waits for its digit, however long that takes. Meanwhile the keypad says "Crossing out: type a
beat", and a screen reader is told. The next digit from 0 to 5 crosses out, or takes a crossing-out
back, and ends the wait even if that beat is the last one left. Escape or a second `x` ends it and
writes nothing. Any other key, a click or a touch ends it and then does what it always does, so a
click on one of the keypad's beats fills it in. Shift, Ctrl, Alt or Meta alone doesn't end it.

A held `x` or `s` is one press.

A stray press does nothing. A touch on the diagram while the page is coasting from a flick, or within
0.15 s of that, only stops the page. When a press closes a dialog, or dismisses the notice, another
in the same place within half a second is taken for the second half of a double tap or click,
whatever it lands on.

## Limits

- Where the page can't know which of two notes came last, the saved one wins. Notes carry the time
  by the device's clock, so a tab that was frozen can usually still tell. It can't if the times are
  equal, if the clock is behind its unsaved note, or if the other tab runs an older page, which saves
  no times. A change that such a page made and took back while this tab was frozen goes unnoticed,
  and so does a clock that was put back and has since caught up.
- If any saved note is damaged, or crosses out all six beats, the page starts with no notes at that
  level, and shows no message. The browser keeps the old text under another key.
- Leaving a puzzle ends its Undo.
- A dismissed "couldn't be saved" stays away for that spell with no room.
- A light high-contrast theme isn't supported.
- A phone can't show the traffic and its slider together.
- Opening a solved puzzle may scroll the page.
- Stet's pages are experimental, and this one has only been tried in Chromium, and not on a real
  phone or with a real screen reader.

## What's proved

`stet prove` proves these claims. They're in site/src/rules, but for one function's in
draw/chart.stet and one in app.stet. They're about calls that return, so they don't say that making
a puzzle ever finishes, or that nothing panics. Apart from the one about "Start over", they stop at
values: no claim covers the page's state, its words or its pixels, or what the browser stores. A
*timing* is a starting beat for every junction, and a beat or a timing is *open* if the player's
notes allow it.

**Signals and puzzles**

- Just one street is green at a time, and east–west has the three beats from the start.
- A wait ends on the first green beat, and the next block takes one beat.
- A puzzle's solution explains every arrival and complaint, and no other timing does.
- Nobody has to guess. While the notes are right but unfinished, there's a trip that rules out
  another beat by itself, whatever order the trips were read in.
- A puzzle's trips go from shop to shop a block at a time, name the street that leads into each
  junction, and pass no junction twice. Where the shops and junctions stand is only tested.
- All of that holds at both levels, and a Hard puzzle meets the five rules for Hard. That it opens
  within a second was only measured: the slowest that were found load in 0.3 s in Chromium.

**Notes and the win**

- A junction always has a beat that isn't crossed out. What each key of the keypad does to a note
  is only tested.
- The player wins just when their notes leave one beat at each junction, and those explain every
  trip.
- "Start over" only goes ahead after a yes in a dialog.

**Saving**

The *shelf* is the list of puzzles and their notes that the page saves.

- A puzzle's notes, and their times, come off the shelf as they were put there.
- Putting them there loses no notes on another puzzle, however many there are, nor the time of an
  erasing. Splitting the shelf by level and joining it again loses no notes.
- It leaves at most one puzzle that was only looked at for that district and level, and removes none
  from any other.
- When a tab catches up on its failed saves, the puzzles that it hasn't had open since its last good
  save keep their notes.
- When one puzzle's unsaved notes are merged with the saved ones, a saved note only gives way to a
  note with a later time, or to one that was written over it or has beaten it before. A saved note
  with no time counts as that same one if it reads the same.
- The unsaved note is kept if nothing was saved there since. It's also kept if what was saved has an
  earlier time, unless the clock is now behind it. One that gives way is forgotten.

The rest of saving is only tested: that the page reads the newest shelf, gives each move its time
and its junctions, merges the right versions and stores the result, and which puzzle it reopens.

**Hints**

- There's a hint just when the puzzle isn't solved. Finding one always ends, and can't panic unless
  it runs out of stack.
- While the notes have a mistake, the hint is about a mistake, and it never calls a right note wrong.
- With no mistake, it names a trip, a junction on its route, and just the open beats that the trip
  rules out there, at least one. The waits that it lists are just those that the report and the
  notes allow.
- A wrong answer is blamed on a trip that couldn't have gone as reported with that beat, were the
  rest of its route right. The hint asks for more of the route just when the player's right notes
  aren't yet enough for that trip to show it.
- Following a hint never loses a right beat that's open. One about a mistake takes the wrong answer
  back or clears the junction, and any other removes just the beats that it names. What taking
  an answer back does to the junction's other beats is only tested.

**Reports and the diagram**

- A report is contradicted just when no open timing explains it. Any other is explained if its route
  is filled in, has more to tell if it rules out an open beat on its route, and is otherwise "Open".
  That the marks go by the written notes, and not a beat that's being tried, is only tested.
- The reason for a contradiction is true. "Too early" and "too late" give the latest or the earliest
  arrival that the notes allow. A complaint that's blamed is the first that can't be squared with
  the notes and the complaints before it. "Couldn't ride as reported" is only given when none of
  those applies.
- For a trip of any length, the gray area has just the times at each stop that the notes allow, and
  the colored band just those that the report allows too. Their edges are the earliest and the
  latest of those times, and the time axis has room for every ride.
- A strip is green or red just when all of its open starts agree.
- The next or previous report is the nearest other one that isn't set aside, going round the list,
  and there's none just when all the others are aside. That `n` and `p` go there is only tested.

## What's checked as it runs

- A trip that passes a junction twice can't be built.
- Saved notes are checked for damage as they're read.
- The page has to pass the rules one note for each junction, and a trip of that district.

## What's only tested

`stet test --scripts` runs the tests, which need Chromium. Besides what's named above, these are
only tested:

- Puzzles get made, and a number keeps its puzzle. Fingerprints pin 27 puzzles in each district at
  each level, and five are read back in the browser. Runs outside the tests made all 999,999 of
  each, and none had more than 27 trips.
- The definitions that the proofs use are right. Separate models check "explains", what a trip rules
  out, the diagram's times and a report's mark and reason, on trips past one to five lights. Hard's
  five rules are checked that way on Nos. 1 to 100 and 999,999 of each district, where the first
  hint also fills nothing in.
- Following the hints solves the puzzle, even from wrong notes, and an evident mistake comes before
  others. The words of each kind of hint are right, and a hint goes when its notes change.
- Old links and notes open the Normal puzzle, and each level and district remembers its place.
- After a spell with no room, one change leaves the same notes as if there had always been room. The
  last thing done at a junction wins among three tabs, and beside one that saves no times.
- The rules about the focus, `x`, stray presses and setting a report aside hold. Touch is emulated.
- The page shows the right words and figures, and chosen pixels of the map, the diagram and the
  traffic are right. Dragging, scrolling by touch, the keys, Undo and a phone's layout work.
- A wait's label is beside its junction's lines and clear of them. Where the row of beats would run
  together, it has just those under the even times.
- The map and the diagram redraw themselves after the browser resets its graphics.

## The code

The program is in site/src, and `stet run --watch` rebuilds it as you edit.

- game.stet has the play, and every move that may change the notes goes through its `play`.
  saves.stet has the browser's storage, address.stet the address, keys.stet the keyboard and
  replay.stet the traffic's clock.
- presses.stet says whether a press is stray, by asking the two guards in presses/.
- draw/ paints the canvases, and views/ has the markup.
- rules/ has the puzzle with no page in it. There, honesty.stet defines what a hint has to mean,
  hard.stet defines what makes a puzzle Hard, and proofs/ has the longer lemmas. shelf.stet has the
  list of saved puzzles, and drafts.stet has what a tab hasn't been able to save. Only folder.stet
  knows how a puzzle's notes and times are packed.
- A module's tests are beside it, and aside.tests has those of setting a report aside. The page's
  tests share helpers.tests and ruler.tests, which is their own account of the diagram's layout.

At the project's top, the scripts in test/ drive Chromium where a page test can't. The folders
proofs/ and saved/ belong to `stet prove` and `stet accept`.

A Hard puzzle is made like a Normal one, from trips that give no light away. Then the spare trips
are dropped, and if what's left breaks a rule, it starts again from a new solution. If a fingerprint
in puzzle.tests changes, mend the generator and not the test.

Each level's notes are saved under a key of their own, so that a tab that runs a page from before
there were levels can't mix them up. A third key has the last level. An erased puzzle stays on the
shelf as just its name and the time of the erasing.

The page uses Stet's look, icons, dialog, tooltips, shortcuts and undo. It leaves two parts that
might have fitted. The reports are a short list of buttons with nothing to sort or filter, which
becomes a sideways strip on a phone, so they aren't an extra/data_table. The districts and levels
use the look's segmented buttons and not widgets/tabs, whose arrow keys would change the puzzle when
they should move round the map.
