# The Schoolyard Water Rocket

A science club wants to know the temperature of the air above its field, and all it has is a bottle, a bicycle pump and a parachute. This is a game in a web page, drawn on 2D canvases and written in Stet. Stet's pages are experimental, and this one has been tried only in Chromium.

    stet run --watch    # serves it at http://127.0.0.1:8080, and needs Node 22.15 or later
    stet test           # the page's tests need Chromium
    stet test --scripts # also plays the built site in a real Chromium, and needs Python 3
    stet prove
    stet release        # writes the site to site/dist

## How to play

Choose the water, the pump strokes, the tilt and the parachute's timer, and press Launch. When the parachute opens, a logger runs for 4 seconds and reads each dashed line that the rocket passes. Land inside the fence, and those readings fill in the picture of the air. Land over it, and fetching the rocket costs 10 strokes. Read every line before the day's strokes run out. Fewer strokes earn more stars, which are solid once they're earned and hollow until then.

There are five days, each with its own wind and something different to find out. Once a flight has landed, the field shows its whole path. Point at a graph, or Tab to it and use the arrow keys, to see that moment of the flight. Watch any flight again from the logbook.

## The wind and the estimate

- Each reading has the wind at its height, and the windsock gives the ground's. The picture of the air shows those winds, and no others. Starting over forgets them with the day's flights.
- The club takes the wind to change in a straight line between two known heights, and to stay the same above the highest. The estimate is where the launch on the sliders would land in that wind. It's given under the sliders, and marked on the field's ground. It's free, and is hidden while a flight plays and once the day is complete.
- It says "Will land" if that flight never rises above the line below the lowest unread height, or if the same launch is in the day's logbook, whose landing it then repeats. Otherwise it says "Should land", and names that height. A place over the fence is a warning.
- The logbook's Expected column has each flight's estimate as it stood at the launch. The report remarks on a landing that was more than 5 m from it.
- The strokes that three stars take are shown beside the allowance.

## Fetching a stray rocket

- A flight that lands over the fence costs 10 strokes for the fetching, on top of its pumping, whether or not it logged anything. They count toward the day's strokes, its stars and its best score, and starting over gives them back. Each day's briefing says so.
- **If fewer than 10 are left after the pumping, the fetching takes just those.** The ticket asks for 10, but the allowance never goes negative, and refusing the launch would give away where it lands. The day then can't be finished without starting over, so no score gains by it.
- The fetching shows when the rocket lands, and leaving in mid-air doesn't avoid it. Until then, the strokes on show have lost only the pumping.
- The report and the logbook give what the fetching really took, as in "27 + 10" or "27 + 3", and the logbook sorts by the total. If it took nothing, they don't mention it.
- Flights that were saved before fetching had a cost are never charged. Flights that are added to such a day are.

## Saving

- A launch or a start over that's 2 seconds old outlasts a killed browser. Coming back never repeats a flight, charges for one twice, or brings back flights that were started over.
- What a kill took comes back a moment after the page opens, usually within a second. Until then the page shows the week as it was up to a minute before. It then goes to the day of the latest launch, unless the player has already clicked or typed.
- These limits remain:
  - A launch or a start over that's made in that moment is dropped, in favor of what comes back.
  - One that's under 2 seconds old may be lost, and so may the last minute's if the browser refuses IndexedDB, which holds the second copy. A power cut hasn't been tried.
  - A kill can undo the last minute's changes to the sound switch.
- A week that an earlier version saved is carried over at the first launch or start over, and its text is left where it was. From then on, neither version sees the other's flights.

## The rules, and what's proved

`stet prove` proves these for every input, apart from the parts that are called tested. Three gaps apply to them all:

- They're about the game's rules. That the page hands those the day and the launch on show, and shows and saves their answers, is only tested.
- That a saved week comes back the same from the browser's storage is only tested.
- They take for granted that a flight comes to an end, which is only tested.

### The flight

- **Thrust ends when the water or the pressure runs out.** There's thrust exactly while both are left, and it never starts again. A flight starts with the water and the strokes that were chosen, and gains no water or pressure. How much pressure a stroke gives, and how the thrust moves the rocket, are only tested.
- **Only water that leaves the bottle gives a push.** A flight is worked out in short steps, and a step that runs out of water gets just that water's share of the push. How fast the water leaves is only tested.
- **A rocket stays where it first comes down,** even if it's still thrusting. That place has to be inside the fence, which is 25 m from the stand on each side. Exactly 25 m is inside.
- **It lands where its path meets the ground.** The formula for that place is proved, to within rounding, for a step that's within 1 km of the stand and starts at least a nanometer up. That a flight applies it to its last step is only tested.

### The readings

- **The logger reads each wanted height that the rocket passes in the 4 seconds after its timer goes off, and no other.** Each reading has that day's temperature and wind for its height. Looking those up in the weather's table is only tested, and so is that the parachute opens on the timer.
- **A reading is kept only for a height that was reached, on a flight that landed inside the fence.** Every height that such a flight logs is kept, and no later launch removes one. A day is complete exactly when it has all of its wanted heights. That none is listed twice is only tested.

### The estimate

- **The club knows the true wind at the ground and at each height whose reading was kept, and nowhere else.**
- **The estimate gives nothing away.** It repeats a landing from the logbook, or else comes from the known winds and the sliders alone. There's an estimate exactly while the day is incomplete, and a height that it names is the lowest unread one. The guess at the unknown winds, and so the place that "Should land" gives, is only tested.
- **A launch that "Will land" somewhere lands exactly there.** A launch that's in the logbook always gets "Will land". That one which stays low enough gets it too is only tested.
- **A flight's Expected place is the estimate from just before its launch,** and no later launch changes it.

### The strokes

- **The allowance is a whole number that never goes negative.** The strokes left and those spent on pumping and fetching always add up to the day's allowance. A launch is refused exactly when its pumping needs more than is left, or the day is complete.
- **A flight that lands inside the fence costs only its pumping.** One that lands over it costs 10 strokes more. If fewer are left, it takes them all, and the day is left incomplete.
- **No flight is charged for twice.** Each pays for one fetching at most, and no later launch changes what it paid. That watching it again or reloading costs nothing is only tested.
- **In mid-air, the count of strokes has lost only the pumping,** wherever the rocket is going to land. That the page shows this count until the landing is only tested, and another tab doesn't wait.
- **Flights from before fetching had a cost are never charged for it,** even when more are added to their day. Telling from the saved text which flights those are is only tested.

### The week

- **Each launch that's accepted is recorded, and one that's refused changes nothing.** Flying a day's recorded launches again gives the same flights, readings and strokes left, as long as the physics hasn't changed. Launching or starting over leaves the other days alone.
- **Launching or starting over never lowers a day's best stars, and a complete day has its stars.** A launch changes the best score only by completing the day for the first time, or in fewer strokes. Three stars are for the day's target or fewer. The line between two stars and one is only tested.
- **Start over never runs without a yes,** and only launching, starting over and the sound switch write to the browser's storage, apart from Stet's putting back what a kill took. These two are proved of the page itself, and rest on Stet's experimental model of a page.

### The advice

- **When the report says that more or less water would fly higher, 50 mL more or less does,** with the other sliders left alone. That's checked on every call, by flying it, and the report keeps quiet if it doesn't. That this advice is ever given is only tested, and so is all the other advice.

## What's only tested

- The physics. The air is compared with the adiabatic law. Every upright launch that the sliders allow, with the timer at 7.0 s, peaks within 3% of a separate, finer model on every day, or within 5 mm if it barely leaves the stand. Each step in the air is checked against Newton's law, with the thrust taken from the water that left: for an upright launch of every fill, and off the rail for generated flights, tilted or not. Landings are compared with where the path meets the ground, for generated flights and on both sides of the fence. Generated flights all land within 40 seconds. It's a toy: the weather is made up, and the air that's left after the water gives no push.
- The estimate is compared with a plain model that flies straight from the notebook's winds, for generated days and for flights on both sides of each line.
- That each day can be finished with three stars.
- The advice. Tests follow every piece that's given on 3,240 launches across the week, and on generated ones, and check that it does what it says, and that what the report says of the lift-off, the parachute and the fence is true. Advice to tilt, or to pump a dud, may take several notches. The warning that a height is out of reach is compared with the best launches for each number of strokes.
- Saving, reloading, two tabs, and interrupting a flight. A real Chromium is killed 2 seconds after a launch and after a start over, and drawn weeks are checked to depend on no storage that a kill can undo. A finished week, as the first version saved it, is opened and still has its stars, and the readings that its launches earn today. A saved day that now lacks a height is flown on. Recorded results for other launches notice a change to the physics or the weather.
- What the page shows. Tests read back its figures, and sample pixels of the field, the close-up, the graphs and the picture of the air. They also check that the keyboard reaches the moments that pointing at a graph shows. Generated flights, and the highest and farthest, are checked to be all in the field's picture once they've landed, at sizes from a phone's to a large screen's. That picture is checked to come into view in short windows of every layout. The controls are checked to stay still through a day's flights at six widths, with a mouse and by touch. The close-up is checked to be clear of the field at nine widths and of its label at five, and each day's temperatures to be clear of its winds at four. Each day's briefing is checked to need no scrolling at nine widths, with a mouse and by touch, in one font. The graphs' times are checked to be apart. The wind's arrows are measured, and the estimate's mark is looked for in the picture and at both edges. The scenery was only looked at.
- That the stars a player sees are the ones that were earned. They and the allowance's bar are read from Chromium's picture of the screen without their colors, in light and dark, with forced colors on and off.
- Which noises a flight makes, and when. Nobody has listened to them.

As saved text is read, it's checked to keep within the sliders' limits, and not to count more chargeable launches than a day has.

## Choices that the brief left open

- The player sets the timer too. It decides which heights are logged, so one high flight can't read the whole sky.
- Only the landing place counts. A rocket may cross the fence in the air, and a hard landing does no harm.
- A flight is worked out in steps of 20 ms or less, and its path is straight within a step. The fence, the marker, the report and the logbook all go by where that path meets the ground. The landing's time is the end of that step.
- A day's weather is the same on every flight, so the same launch always does the same thing.
- A safety valve holds the pressure at 8 bar, and strokes beyond that are still spent.
- A launch is paid for and saved at once, and its readings and any fetching show when it lands. Leaving in mid-air skips to the landing, and another tab shows the flight as landed from the start.
- The field's camera follows a rocket in the air. Once it lands, the picture takes in the whole path, the landing place and both fences, and stays that way while a graph is looked into. A flight that fits keeps the usual scale. Otherwise the camera slides sideways and pulls back as far as it has to, and then the field's heights may not line up with the picture of the air. Where pulling back would crowd the heights' labels, as for the longest flights on a phone, the picture is narrowed instead, so the path looks steeper than it was.
- The estimate's mark is a hollow ring, or an arrow at the edge, labeled "Next launch". The label is left out where it would run into a real landing's. Watching a flight again hides the estimate, and looking into a graph doesn't. It's given even for a launch that needs more strokes than are left.
- The Expected column and the report give just the place, without "over the fence", as Landed does. Estimates aren't saved, but are worked out again from the flights before each one.
- The sky's streaks, the clouds and the trees move with the true wind. They give no figure.
- "On to…" and "The week is done" go by the best scores, even if a saved day now lacks a height.
- So that the briefing fits, the report and the graphs take 48 pixels from the field's height from 1121 to 1279 pixels wide. By touch, where the text is larger, they take 96 there, and 48 on wider screens. A long report may still scroll on a laptop or a tablet.
- In any window from 320 pixels high, launching or watching a flight brings the whole field and "Skip to the landing" into view. The field is never taller than the window, so in a short one its heights may not line up with the picture of the air. The close-up and the controls may need scrolling.
- The sliders, Launch and "Start over" stay still in their panel through a flight, new or watched again, unless it completes the day. So the estimate keeps its room while it's hidden.
- A graph that's too narrow for all of its times labels every second one, or fewer.
- The close-up never covers the field, and its label is under its picture. On a phone it's beside Launch.
- Sliders that were moved but not launched aren't remembered. Coming back to a day puts them at its latest launch.
- Starting a day over gives back its allowance and clears its readings. Its best stars stay, and starting over in mid-air keeps the stars that the flight would have earned.
- The browser saves the launches, how many of each day's are liable for fetching, and each day's best score. There's one set of physics, and saved launches are flown again by it on each visit, so they may gain or lose readings when it changes. A saved best score stays, unless those launches now complete the day in fewer strokes, and then any after that are left out. A day that now lacks a height can be flown on with the strokes that it has left.
- A version of the page from before fetching had a cost drops those counts if it saves a week that hasn't been carried over yet, and the flights so far are then free.
- A saved score is taken on trust, so editing the browser's storage can give any stars.
- Saved text that can't be read costs the whole week, and the page says so. The text is kept, under "diary.unread" or where an earlier version left it, but the page can't bring it back.
- Two tabs need only usually agree. If both launch within a few milliseconds, one launch may be lost.

## The code

All of it is in site/src, with its tests. The scripts in test/ do what a test tab can't: they kill the browser, and force its colors.

| Where | What |
|-|-|
| rules/ | The bottle, the flight, the logger, the survey and the diary, as plain functions with their claims |
| club.stet | The page's state |
| paint/ | Everything that's drawn on a canvas |
| app.stet, views/ | The panels and the controls |
| debrief.stet, stories.stet, words.stet | What the page says |

It uses Stet's look, tabs, dialog, icons and data table. It leaves out toasts, since a result has to stay on show while the next launch is set up; tooltips, since the one control without words is a speaker icon; shortcuts, since the sliders and Enter already work from the keyboard; and zoomable, since the field's camera moves by itself.
