# The Schoolyard Water Rocket

A science club wants to know the temperature of the air above its field, and all it has is a bottle, a bicycle pump and a parachute. In this game you balance water against air, so that the rocket takes its readings at the right heights and drifts back inside the fence. There are five days, each with its own wind and something different to find out.

It's a web page, drawn on 2D canvases and written in Stet. Stet's pages are experimental, and this one has been tried only in Chromium.

## How to run it

    stet run --watch    # serves it at http://127.0.0.1:8080, and needs Node 22.15 or later
    stet test           # the page's tests need Chromium
    stet test --scripts # also plays the built site in a real Chromium, and needs Python 3
    stet prove
    stet release        # writes the site to site/dist

## How to play

Choose the water, the pump strokes, the tilt and the parachute's timer, and press Launch. Your job is to get a reading at every dashed line before the day's strokes run out, and the readings fill in the picture of the air. After a flight, point at a graph, or Tab to it and use the arrow keys, to see that moment again. You can also watch any flight again from the logbook.

Here's a whole Monday, from an empty diary.

1. Set the sliders to 800 mL, 20 strokes, upright and 3.2 s. Under them, the page says "Should land 6 m right" and "The wind at 10 m hasn't been read."
2. Press Launch. When the rocket is down, you have "80 of 100 strokes left", and the report is headed "Brought back 30 and 40 m". It says "The logger ran between 43.9 m and 26.8 m." and "It was expected to land 6 m right, but some of the wind was a guess."
3. The lower lines need a lower flight, so set 600 mL, 13 strokes, upright and 2.5 s. The page says "Should land 5 m right".
4. Press Launch again. The report is headed "Brought back 10 and 20 m". You get three stars, with "Monday took 33 strokes." and the day's discovery, "The air is heated from below".

## The rules

The rules in **bold** are proved, within the gaps that the section on proofs gives.

### A flight

- **A flight starts with the water and the strokes that were chosen, and gains no water or pressure.** A safety valve holds the pressure at 8 bar, and strokes beyond that are still spent.
- **There's thrust exactly while both water and pressure are left, and it never starts again.** It's a toy, so the air that's left after the water gives no push.
- A flight is worked out in straight steps of 20 ms or less. **A step that runs out of water gets just that water's share of the push.**
- The rocket lands where its path meets the ground, and the landing's time is the end of that step. **It stays where it first comes down, even if it's still thrusting.** A hard landing does no harm.
- **The fence is 25 m from the stand on each side, and exactly 25 m is inside. Only the landing place counts,** so a rocket may cross the fence in the air.
- A day's weather is made up, and it never changes, so the same launch always does the same thing.

### The readings

- The timer opens the parachute and starts a logger. **The logger reads each wanted height that the rocket passes in the next 4 seconds, and no other,** so one high flight can't read the whole sky. **Each reading has the day's temperature and wind for its height.**
- **A flight's readings are all kept if it lands inside the fence, and none is kept otherwise. Each is for a height that was reached, and no later launch removes one.**
- **A day is complete exactly when it has all of its wanted heights.**

### The strokes

- **The allowance is a whole number that never goes negative. The strokes left and those spent always add up to it.**
- **A launch is refused exactly when its pumping needs more than is left, or the day is complete. A refused launch changes nothing, and any other is recorded.**
- **A flight that lands inside the fence costs only its pumping. One that lands over it costs 10 strokes more for the fetching, whether or not it logged anything.** Each day's briefing says so.
- **If fewer than 10 are left after the pumping, the fetching takes just those, and the day is left incomplete.** Refusing that launch would give away where it lands.
- **A flight pays for one fetching at most, and no later launch changes what it paid.** Watching it again or reloading costs nothing.
- A launch is paid for and saved at once, but its readings and its fetching show only when it lands. **In mid-air, the count of strokes has lost only the pumping.** Leaving in mid-air skips to the landing.
- The report and the logbook give what a fetching really took, as in "27 + 3", unless that's nothing. The logbook sorts by the total.

### The stars, and starting over

- A complete day earns stars by all of its strokes, including those for fetching. **Three stars are for the day's target or fewer,** which is shown beside the allowance. Two are for up to halfway from there to the whole allowance. A star is hollow until it's earned.
- **A complete day has its stars, and neither launching nor starting over lowers a day's best. A launch changes the best score only by completing the day for the first time, or in fewer strokes.** "On to…" and "The week is done" go by the best scores.
- **Starting over never happens without a yes. It gives back the day's whole allowance, and clears its flights,** with their readings and winds. In mid-air, it keeps the stars that the flight would have earned.
- **Launching or starting over leaves the other days alone.**
- Coming back to a day puts the sliders at its latest launch, so settings that weren't launched are forgotten.

### The wind and the estimate

- **The club knows the true wind at the ground and at each height whose reading was kept, and nowhere else.** The windsock gives the ground's, and the picture of the air shows just the known winds. The streaks, the clouds and the trees move with the true wind, but give no figure.
- The club guesses that the wind changes in a straight line between two known heights, and stays the same above the highest. The estimate is where the launch on the sliders would land in that wind.
- **It gives nothing away, since it repeats a landing from the logbook, or else comes from the known winds and the sliders alone. There's one exactly while the day is incomplete.** It's free, even for a launch that needs more strokes than are left. It's hidden while any flight plays, but not while you look into a graph.
- **A launch that "Will land" somewhere lands exactly there. A launch that's in the logbook always gets those words,** and so does one that never rises above the line below the lowest unread height. Any other gets "Should land", and **the height that it names is the lowest unread one.**
- The estimate is given under the sliders, as a warning if it's over the fence. On the field it's a hollow ring, or an arrow at the edge, and it's labeled "Next launch" unless that would run into a real landing's label.
- **A flight's Expected place in the logbook is the estimate from just before its launch, and no later launch changes it.** The logbook and the report give just that place, without "over the fence".

### The report

- A report has five remarks at most. It first warns you if the strokes left can't reach a missing height. Then come the three most useful remarks on the flight, and one more if it landed over 5 m from its estimate.
- **When it says that more or less water would fly higher, 50 mL more or less does, with the other sliders left alone.** That's checked on every call, by flying it, and the report keeps quiet if it doesn't. Advice to tilt, or to pump a dud, may take several notches.

### The screen

- The field's camera follows a rocket in the air. Once that lands, the picture takes in the whole path and both fences, and stays that way while you look into a graph. A flight that fits keeps the usual scale, and otherwise the camera slides and pulls back as far as it has to. Where that would crowd the heights' labels, it narrows the picture instead, so the path looks steeper than it was.
- In any window from 320 pixels high, a flight brings the whole field and "Skip to the landing" into view. The field is never taller than the window, but the close-up and the controls may need scrolling.
- In a short window, or once the camera has pulled back, the field's heights may not line up with the picture of the air.
- The briefing needs no scrolling. To make room for it, the report and the graphs take 48 pixels of the field's height in a window from 1121 to 1279 pixels wide. By touch they take 96 there, and 48 in a wider one. A long report may still scroll on a laptop or a tablet.
- The sliders, Launch and "Start over" stay still through a flight, unless it completes the day. So the estimate keeps its room while it's hidden.
- The close-up never covers the field, and its label is under its picture. On a phone it's beside Launch, with no label.
- A graph that's too narrow for all of its times labels every second one, or fewer.
- If you ask for reduced motion, the scenery keeps still, and a launch still plays.

### Saving

- The browser saves each day's launches, how many of them are liable for fetching, and its best score. The rest is worked out by flying them again on each visit. **That gives the same flights, readings and strokes left, as long as the physics hasn't changed.**
- If it has changed, a saved day may gain or lose readings. A day that now lacks a height keeps its best score, and can be flown on with the strokes that it has left. If the launches now complete a day, any after that are left out, and the better score stands.
- **Only launching, starting over and the sound switch write to the browser's storage,** apart from Stet's putting back what a kill took.
- Saved text is checked to keep within the sliders' limits, and not to count more liable launches than a day has. A saved score is taken on trust, so editing it can give any stars.
- Text that can't be read costs the whole week, and the page says so. The text is kept, under "diary.unread" or where an earlier version left it, but the page can't bring it back.
- Another tab shows a flight as landed from the start. If two tabs launch within a few milliseconds, one launch may be lost.

### A killed browser

- A launch or a start over that's 2 seconds old outlasts a kill. Coming back never repeats a flight, charges for one twice, or brings back flights that were started over.
- The page may open on the week as it was up to a minute before. What the kill took comes back a moment later, usually within a second, and a launch or a start over that's made in that moment is dropped. The page then goes to the day of the latest launch, unless you've already clicked or typed.
- A kill can lose the last minute's changes to the sound switch. It can lose the last minute's flights too, if the browser refuses IndexedDB, which holds the second copy.

### Weeks from earlier versions

- A week that an earlier version saved is carried over at the first launch or start over, and its text is left where it was. From then on, neither version sees the other's flights.
- **Flights from before fetching had a cost are never charged for it,** although flights that are added to their day are. If a version from that time saves a week that hasn't been carried over yet, all of its fetchings become free, which can give stars that weren't earned.

## What's proved, and what's only tested

`stet prove` proves the rules in bold for every input, with these gaps.

- The two about asking before a start over and writing to storage are proved of the page itself, and rest on Stet's experimental model of a page. The rest are proved of the game's rules. That the page hands those the right day and launch, and shows and saves their answers, is only tested.
- The proofs take for granted that a flight comes to an end, which is only tested.
- The formula for where a step meets the ground is proved too, to within rounding, for a step that's within 1 km of the stand and starts at least a nanometer up. That a flight applies it to its last step is only tested.

The rules that aren't in bold are only tested, and so is the physics behind them all.

- Flights are compared with the adiabatic law, with Newton's law and with a separate, finer model. That covers how much pressure a stroke gives, how fast the water leaves, how the thrust moves the rocket and when the parachute opens. Recorded results notice a change to the physics or the weather.
- Tests check that the weather's table is looked up correctly, that no height is listed twice, where two stars end, and that each day can be finished with three.
- The estimate is compared with a plain model. That covers the guessed winds, the place that "Should land" gives, and when a low flight gets "Will land".
- Tests check that the report's statements are true, that each kind of advice is given, and that following it does what it says. The warning that a height is out of reach is compared with the best launches.
- Tests save and reload, use two tabs, interrupt flights and kill a real Chromium. They open old weeks, which covers telling from the saved text which flights are free.
- Tests read back the page's figures, sample its pictures, step through its graphs by keyboard, and measure its layout with a mouse and by touch, in one font. They read the stars and the allowance's bar without their colors, in light, dark and contrast themes.
- Tests check which noises a flight makes, and when.

Nobody has listened to the noises or tried a power cut, and the scenery was only looked at.

## The code

It's all in site/src, with its tests beside it. The scripts in test/ do what a test tab can't, such as killing the browser or forcing its colors.

| Where | What |
|-|-|
| rules/ | The bottle, the flight, the logger, the survey, the estimate and the diary, as plain functions with their claims |
| club.stet | What's on show |
| saving.stet | Keeping the diary in the browser |
| paint/ | Everything that's drawn on a canvas, with its shared colors in colors.stet |
| app.stet, views/ | The panels and the controls, which site/style.css lays out |
| debrief.stet, stories.stet, words.stet | What the page says |
| helpers.tests, rules/examples.tests, rules/old_weeks.tests | The steps, the launches and the saved text that tests share |

Spec functions, the figures in claims and the tests' models repeat the code on purpose. They're second opinions, so don't merge them with it.

The page uses Stet's look, tabs, dialog, icons and data table. It leaves out toasts, since a result has to stay on show while the next launch is set up; tooltips, since the one control without words is a speaker icon; shortcuts, since the sliders and Enter already work from the keyboard; and zoomable, since the field's camera moves by itself.
