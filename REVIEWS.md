# Reviews

The bugs below have since been fixed. So has the double tap, and the other questions are now among
the limits in README.md.

## 2027-01-08, after "Set a report aside"

Three bugs, all in what's saved. None was found in the puzzles, the hints or setting a report aside.

### What was tried

The built page, in Chromium. Storage was filled to its real limit by another key.

- 48 puzzles, from every district and level, with 150 random moves on each and then hints to the
  end. A separate solver read the reports off the page, and checked the one solution, Hard's first
  four rules, every mark, the tally, the diagram's times, the hints' words, `s`, `n`, `p` and the win.
- Odd addresses, keys under a dialog and on the time slider, Caps Lock, Shift, a held `s`, a drag out
  of the diagram, a pinch, a touch that scrolls, and Back to a page that missed a save.
- Two tabs, full storage, damaged saves, and notes on 9,000 Downtown puzzles (0.25 s a key at most).
- Downtown 496, with 25 reports, and two Old Town puzzles, in six windows from 320 to 1280 wide.

No other browser, real phone or screen reader was tried.

### Bugs

Each begins with nothing saved.

**1. When two tabs have no room, the earlier note can replace the later one.**

- Input: open Market 1 in two tabs, and fill the storage. In the second tab fill in 2 at A, and then
  in the first fill in 1 at A. Make room. In the second tab fill in 4 at B, and in the first 5 at C.
- Right: A has 1. README.md says that you get both tabs' notes, "and the later one where they differ
  about a junction", and that the last note written at a junction wins.
- Seen: at the mark on B, the first tab's A changes from 1 to 2, with no word of it. After a reload
  it has 2 at A, 4 at B and 5 at C.

**2. An unsaved note comes back after another tab has replaced it and erased the puzzle.**

- Input: on Market 1, with the storage full, fill in 1 at A. Make room. Open Market 1 in a second
  tab, and fill in 2 at A, which the first tab then shows too. In the second tab press "Start over"
  and "Erase my notes". In the first, fill in 4 at B.
- Right: A is blank in both tabs, by the same rule. The erasing came last.
- Seen: at the erasing, the first tab's A goes from 2 back to 1. After the mark on B, both tabs have
  1 at A.

**3. A puzzle that's opened by a link, and only looked at, is forgotten when the page is closed.**

- Input: open `?district=downtown&puzzle=77`, pick a report and ask for a hint, but write nothing.
  Close the tab, open the page with a bare address, and press "Downtown".
- Right: Downtown 77 opens. README.md says that an address that names no puzzle opens the last one,
  that a district's button goes to the puzzle that was last open there, and that the latest puzzle
  that you only looked at is remembered. One that's reached by "Next number" is.
- Seen: Market 1 opens, and the button goes to Downtown 1. A link to a Hard puzzle is forgotten too,
  and a link to a puzzle that already has notes doesn't make it the last one. No notes are lost.
- The test "a link opens its puzzle, and a broken one opens the usual puzzle" expects what was seen.
  It's older than the ticket for Hard, which gave these rules.

### For the owner to decide

1. **Should the page say so when it can't read the saved notes?** With notes on Market 1 and 2, one
   damaged beat in No. 2 blanks every Normal puzzle, with no message. The old text is kept under
   another key, but nothing on the page brings it back. README.md names this gap.
2. **Should "couldn't be saved" come back after it's dismissed?** With the storage full, fill in 1
   at A and press "Dismiss". Later marks bring no notice, even a minute on and on another puzzle of
   that level, and a reload loses them without asking.
3. **Should Undo outlast a look at another puzzle?** Erase your notes with "Start over", and press
   "Hard" and then "Normal": Undo no longer brings them back. README.md says that erasing is one step
   to undo, and not that leaving the puzzle ends that.

## 2027-01-08, a second look at the same code

Two more bugs, one in the diagram on a touch screen and one in the canvases. The findings above
weren't tried again, and still stand.

### What was tried

The built page, in Chromium, where the first review didn't look. Touch was emulated.

- The traffic on 16 puzzles, from every district and level, at every quarter of a beat (1,272
  frames). The lights, each waiting courier and the count of deliveries agreed with a separate model,
  and nobody ran a red light. So did the beats written by 127 presses and slides of a strip.
- 60 puzzles and their notes, as saved by each of two older builds: the first finished page, and the
  last before Hard. Today's page opened the same reports and notes.
- A touch that stops a scroll, and double clicks and taps on the dialogs' buttons in seven windows.
- A held Enter or Space on a button, keys after the focused button is disabled, Ctrl and Alt with
  the shortcuts, the number pad, and French and Russian keys. On a Russian layout the `x` key does
  nothing, so the next digit fills in, as the keypad says.
- Storage that the browser forbids, high contrast, a 24-pixel default font, and a graphics reset.

No other browser, real phone or screen reader was tried.

### Bugs

Each begins with nothing saved, on Normal Market 1.

**1. A touch that only stops the page from scrolling fills in a beat.**

- Input: on a touch screen of 390 by 664, select F. Flick up from the map, toward the keypad. While
  the page is still coasting, stop it with a touch that lands on A's strip in the diagram. By
  DevTools' touch events: drag from (200, 520) to (200, 240) in 160 ms, let go, and 80 ms later
  touch (200, 520) and let go.
- Right: the page stops, nothing is written, and F stays selected. That touch is a part of scrolling.
  The browser sends no click for it, and on the keypad, a report or "Set aside" it does nothing.
- Seen: 2 is filled in at A, which is wrong, and it's still there after a reload. The keypad now
  says "Junction A", so the beat that was meant for F would go there. The map and Undo have both
  scrolled out of view. A touch on D's strip fills in 5 at D, and Downtown 7's strips do the same.

**2. After the browser resets its graphics, the map and the diagram stay blank.**

- Input: fill in 1 at A, and restart the browser's graphics process, by DevTools'
  `Browser.crashGpuProcess`. That stands in for a driver's reset, or a phone taking back its memory.
- Right: the map and the diagram are drawn again, once the browser has restored the canvases.
- Seen: both are still empty 15 seconds later. Picking another report brings back the diagram, the
  dials and the route, but not the streets or the shops, which came back with the next puzzle. No
  notes are lost.

### For the owner to decide

1. **Should the second half of a double tap reach the diagram?** On a touch screen of 820 by 1100,
   fill in 1 at A, press "Start over", and double-tap "Erase my notes". The dialog closes, and the
   second tap fills in 3 at D. On Downtown 7 at 390 by 800, a double tap on "Got it" fills in 1 at O.
2. **Should a phone show the traffic and its controls together?** At 390 by 664, the time slider is
   about 880 pixels below the map, so you can't see the traffic as you wind it back. "Run the traffic"
   scrolls up to the map, and leaves "Pause" a screen below.
3. **Should opening a solved puzzle scroll the page?** Solve Market 2, and press "Next number" from
   No. 1. At 1024 by 650 the page moves, and a second press in the same place opens "How to play". At
   844 by 390 the arrows go out of view.
4. **Should the page work in a light high-contrast theme?** With forced colors, the diagram's times
   are near white on white, and the example in "How to play" doesn't show which beats are green.
