import icons { Icon }
import widgets/dialog
import widgets/tabs
import ./club
import ./paint/close_up
import ./paint/field
import ./rules/diary
import ./rules/weather { Day }
import ./sound
import ./views/charts { AirChart, HeightChart, ThrustChart }
import ./views/controls { Controls }
import ./views/discovery { Discovery, Stars }
import ./views/logbook { Logbook }
import ./views/picture { Picture }
import ./views/report { Report }
import ./words

// A day's readings are never thrown away without asking.
claim before club.start_over(_) { dialog.confirm returned true }
claim before diary.Diary.start_over(_, _) { dialog.confirm returned true }

// Nothing else saves, so no handler can go around the diary's rules.
claim never uses Storage.set except [club.launch, club.start_over, sound.toggle]

view Page() {
  <main class="page light">
    <header class="masthead">
      <h1>"The Schoolyard Water Rocket"</h1>
      <Week/>
      <button
        class="icon ghost"
        aria-label="Sound"
        aria-pressed={not sound.is_muted}
        on.click={sound.toggle()}
      >
        <Icon name={if sound.is_muted { icons.volume_x } else { icons.volume_2 }}/>
      </button>
    </header>
    if club.is_diary_unreadable {
      <p class="alert warning" role="alert">
        "Your saved week couldn't be read. Launching will start a new one in its place."
      </p>
    }
    <tabs.Panel id="week" class="board">
      <CloseUp/>
      <section class="controls panel" tabindex="-1">
        if club.notebook.is_complete() { <Discovery/> } else { <Controls/> }
      </section>
      <Field/>
      <Report/>
      <AirChart/>
      <ThrustChart/>
      <HeightChart/>
    </tabs.Panel>
    <Logbook/>
    <dialog.ConfirmDialog/>
  </main>
}

view Week() {
  <tabs.Tabs
    id="week"
    aria-label="Days"
    items={Day.all}
    selected={club.day}
    on.select={club.choose_day(value)}
  >
    view label(day) {
      {day.label} <Stars count={club.revealed.best_stars(day)}/>
    }
  </tabs.Tabs>
}

view Field() {
  live scene = field.Scene {
    notebook: club.notebook,
    shown: club.shown,
    cue: club.cue,
    played: club.played,
    pose: club.pose,
    estimate: club.next_estimate,
    seconds: club.breeze_seconds,
  }

  <section id="field" class="field panel" tabindex="-1">
    <Picture
      label="The school field on {club.day.label}"
      subject={@scene}
      on.paint={field.paint(value, @scene)}
    />
    if club.played is not none {
      <button class="skip small" on.click={club.end_show()}>
        <Icon name={icons.fast_forward}/>"Skip to the landing"
      </button>
    }
  </section>
}

view CloseUp() {
  live contents = club.pose.sample.bottle

  <section class="close-up panel">
    <Picture
      label="A close-up of the rocket"
      subject={(club.pose, club.day)}
      on.paint={close_up.paint(value, club.pose, club.day)}
    />
    <p>
      if club.pose.is_launched and @contents.is_spent() {
        "{words.meters(club.pose.sample.height())} up"
      } else {
        "{@contents.milliliters().to_fixed(0)} mL at {words.bar(@contents)}"
      }
    </p>
  </section>
}
