# Reviews

## 2027-01-09, at 0116145

**No bug was found.** Launches below are given as water, strokes, tilt and timer.

### What was tried

- All 28,584,600 launches that the sliders allow across the week, through a build of the rules. Each ends within 24 s. None beats the height that "can't reach" goes by, none gives the logger's range upside down, and "Tilt more to the…" can always be followed to a landing inside the fence.
- In Chromium: a stray flight watched to its end, with the strokes, the estimate and the logbook read throughout; a fetching with 3 strokes left; double clicks on "On to…" and on the dialog's "Start over"; sorting by each of the logbook's results and settings; changing day and starting over from its second page; and 66 runs of random steps.
- Saving: the first version's week, damaged text, full storage and its recovery, and two tabs, with one launching while the other is in mid-air or is asking to start over. With nearly the longest logbook on all five days, a launch takes under a second.
- Each day's briefing at about 50 widths, with a real scrollbar, and pictures from 390 to 1366 pixels wide.
- The page's two claims, by planting a button that starts over without asking, and two that erase the storage. All three were refused.

### For the owner to decide

README.md names each of these, and the program does what it says.

1. **A fetching can cost less than the ticket's 10 strokes.** On Monday, spend 85 strokes on empty launches, and then launch 500 mL, 12, 30° right, 3.0 s. The logbook has "12 + 3". The briefing said 10, but the spec says that the allowance never goes negative. The day has to be started over either way.
2. **A second tab gives a landing away.** On Wednesday, launch 1000 mL, 27, upright, 4.0 s with that day open in another tab. While the first tab is still pumping, the second has taken off the 10 strokes and says "Lost 50 and 60 m over the fence". The ticket says that the strokes on show mustn't tell. Nothing can be gained by it, since the launch is already saved.
3. **Going back to the version before fetching gives stars that weren't earned.** Monday by the ticket's case 6 takes 55 strokes, for two stars. The older page opens that week with three. Once it has saved, today's page also counts 45 strokes and three stars. This matters only if a release is rolled back, or an old tab is left open.

These were seen too, and an earlier ticket settled them as they stand:

- One bad number in the saved text, such as 41 strokes, costs the whole week's flights and stars. The page says so, and can't bring them back.
- Two tabs that launched 5 ms apart lost one launch, without a word. At 20 ms and more, both were kept.
- A week that the first version finished opens with its stars, but three of its days now lack readings.

## 2027-01-09, a second review, at 8d9484e

**Three bugs were found, all in what the page shows.** None changes a flight, a reading or a score. Launches are given as above.

### What was tried

The first review covered the launches and the saved text, so this one tried other ways of using the released build. It was all in Chromium, with touch screens and display settings emulated.

- Touch screens and a mouse at 13 sizes, including tablets and phones on their side. Dragging along a graph by touch, and holding a slider through a landing.
- High contrast, dark mode, reduced motion and a larger default font.
- The keyboard: launching, skipping, stepping along both graphs, and flying a finished day again.
- Leaving in mid-air and coming Back after another tab has launched. Storage that's blocked, or cleared by another tab. Quitting the browser in mid-air, and killing it.
- Watching flights from a sorted logbook, and a second one while the first is playing.

### Bugs, worst first

1. **In high contrast, days show three stars that weren't earned.** Turn on forced colors, as Windows' contrast themes do. On Monday, launch 500 mL, 12, 30° right, 3.0 s, then 800 mL, 20, upright, 3.2 s, then 600 mL, 13, upright, 2.5 s.
   - Right: two stars for Monday, by the ticket's case 6, and none for the days that haven't been played.
   - Seen: three identical solid stars above "Monday took 55 strokes", and on the tab of every day but the selected one. The labels for a screen reader are right. The allowance's bar also disappears.
2. **On a wide touch screen, the briefing is cut off at the cost of fetching.** Open an empty diary at 1280 × 800, with touch as the main pointer, as on a tablet or a laptop that's folded into one.
   - Right: the whole briefing in view. The ticket asks for that on a laptop, and README.md says that the briefing fits from 1121 to 1279 pixels wide.
   - Seen: every day's briefing scrolls inside its panel. Monday's text runs 14 pixels past the bottom there, 9 at 1180 × 820, and 31 at 1133 × 744. That's in DejaVu Sans. In the narrower Liberation Sans, only the last of those is cut off, by 9 pixels. With a mouse, all three fit.
3. **The controls jump when a flight starts, and again when it lands.** At 1366 × 768, press Launch, and hold the timer's slider to set up the next flight.
   - Right: the slider stays under the pointer. controls.css says that room is kept for the estimate "so that no slider moves while it's being dragged".
   - Seen: the timer drops 55 pixels at the launch and jumps back at the landing, and Tilt moves 39. The drag still works. On a phone at 390 × 750, Launch moves 50 pixels, into the place of "Start over" and back.

### For the owner to decide

1. **A browser that's killed can lose a finished day, without a word.** On Monday, launch 800 mL, 20, upright, 3.2 s, and 8 seconds later 600 mL, 13, upright, 2.5 s, for three stars. Kill the browser 15 seconds after that. It opens with only the first flight, and no stars. README.md says that a launch is "saved at once", but `stet doc PAGES.saving` warns that a kill can lose a minute of saves. Quitting normally lost nothing, even in mid-air.
2. **A phone on its side can't show a high flight.** At 844 × 390, the field is 640 pixels tall. On Friday, launch 1100 mL, 36, 8° left, 4.8 s. Everything above about 57 m is off the screen, including the rocket while it logs, and so are the close-up and "Skip to the landing". The player can scroll to them, and no ticket names this size.
