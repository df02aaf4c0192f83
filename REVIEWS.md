# Reviews

## 2027-01-09, at 0116145

**No bug was found.** Launches below are given as water, strokes, tilt and timer.

### What was tried

- All 28,584,600 launches that the sliders allow across the week, through a build of the rules. Each ends within 24 s. None beats the height that "can't reach" goes by, none gives the logger's range upside down, and "Tilt more to the…" can always be followed to a landing inside the fence.
- In Chromium: a stray flight watched to its end, with the strokes, the estimate and the logbook read throughout; a fetching with 3 strokes left; double clicks on "On to…" and on the dialog's "Start over"; sorting by each of the logbook's results and settings; changing day and starting over from its second page; and 66 runs of random steps.
- Saving: the first version's week, damaged text, full storage and its recovery, and two tabs, with one launching while the other is in mid-air or is asking to start over. With nearly the longest logbook on all five days, a launch takes under a second.
- Each day's briefing at about 50 widths, with a real scrollbar, and pictures from 390 to 1366 pixels wide.
- The page's two claims, by planting a button that starts over without asking, and two that erase the storage. All three were refused.

### For the owner to decide

README.md names each of these, and the program does what it says.

1. **A fetching can cost less than the ticket's 10 strokes.** On Monday, spend 85 strokes on empty launches, and then launch 500 mL, 12, 30° right, 3.0 s. The logbook has "12 + 3". The briefing said 10, but the spec says that the allowance never goes negative. The day has to be started over either way.
2. **A second tab gives a landing away.** On Wednesday, launch 1000 mL, 27, upright, 4.0 s with that day open in another tab. While the first tab is still pumping, the second has taken off the 10 strokes and says "Lost 50 and 60 m over the fence". The ticket says that the strokes on show mustn't tell. Nothing can be gained by it, since the launch is already saved.
3. **Going back to the version before fetching gives stars that weren't earned.** Monday by the ticket's case 6 takes 55 strokes, for two stars. The older page opens that week with three. Once it has saved, today's page also counts 45 strokes and three stars. This matters only if a release is rolled back, or an old tab is left open.

These were seen too, and an earlier ticket settled them as they stand:

- One bad number in the saved text, such as 41 strokes, costs the whole week's flights and stars. The page says so, and can't bring them back.
- Two tabs that launched 5 ms apart lost one launch, without a word. At 20 ms and more, both were kept.
- A week that the first version finished opens with its stars, but three of its days now lack readings.
