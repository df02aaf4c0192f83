# The Schoolyard Water Rocket

A science club wants to know the temperature of the air above its field, and all it has is a bottle, a bicycle pump and a parachute. This is a game in a web page, drawn on 2D canvases and written in Stet. Stet's pages are experimental, and this one has been tried only in Chromium.

    stet run --watch    # serves it at http://127.0.0.1:8080, and needs Node 22.15 or later
    stet test           # the page's tests need Chromium
    stet prove
    stet release        # writes the site to site/dist

## How to play

Choose the water, the pump strokes, the tilt and the parachute's timer, and press Launch. When the parachute opens, a logger runs for 4 seconds and reads each dashed line that the rocket passes. Land inside the fence, and those readings fill in the picture of the air. Read every line before the day's strokes run out. Fewer strokes earn more stars.

There are five days, each with its own wind and something different to find out. Point at a graph to see that moment of the flight, or watch any flight again from the logbook.

## The rules, and what's proved

These hold for every input, by `stet prove`.

- **Thrust ends when the water or the pressure runs out.** At each step of a flight, the thrust is above zero exactly when both are left, and once it has ended it never starts again. How that thrust moves the rocket is only tested.
- **A reading is kept only for a height that was reached, on a flight that landed inside the fence,** which is 25 m from the stand on each side. Every height that such a flight logs is then in the notebook, and a later launch never removes one. That the logger reads all the heights that it should, and at the right temperatures, is only tested.
- **The allowance is a whole number that never goes negative.** The strokes left and the strokes spent always add up to the day's allowance. A launch is refused exactly when it needs more than is left or the day is complete, and a refused launch leaves the survey as it was.
- **Start over never runs without a yes** from its dialog. This one rests on Stet's experimental model of a page.

## What's only tested

- The physics. The air is compared with the adiabatic law, and upright flights with a separate, finer model, to within 3%. Generated flights all land within 40 seconds. It's a toy: the weather is made up, and the air that's left after the water gives no push.
- That each day can be finished with three stars, and the advice after a flight.
- Saving, reloading, two tabs, and interrupting a flight.
- What the page shows. Tests read back its figures, and sample pixels of the field, the close-up, the graphs and the picture of the air. The scenery was only looked at.
- Which noises a flight makes, and when. Nobody has listened to them.

## Choices that the brief left open

- The player sets the timer too. It decides which heights are logged, so one high flight can't read the whole sky.
- Only the landing place counts. A rocket may cross the fence in the air, and a hard landing does no harm.
- A day's weather is the same on every flight, so the same launch always does the same thing.
- A safety valve holds the pressure at 8 bar, and strokes beyond that are still spent.
- A launch is paid for and saved at once, and its readings show when it lands. Leaving in mid-air skips to the landing.
- Starting a day over gives back its allowance and clears its readings. Its best stars stay.
- The browser saves the launches and each day's best score. Flights are worked out again on each visit, so a change to the physics changes what old launches found. If two tabs launch within a few milliseconds, one launch may be lost.

## The code

All of it is in site/src.

| Where | What |
|-|-|
| rules/ | The bottle, the flight, the logger and the survey, as plain functions with their claims |
| club.stet | The page's state |
| paint/ | Everything that's drawn on a canvas |
| app.stet, views/ | The panels and the controls |
| debrief.stet, stories.stet, words.stet | What the page says |

It uses Stet's look, tabs, dialog, icons and data table. It leaves out toasts, since a result has to stay on show while the next launch is set up; tooltips, since the one control without words is a speaker icon; shortcuts, since the sliders and Enter already work from the keyboard; and zoomable, since the field's camera moves by itself.
