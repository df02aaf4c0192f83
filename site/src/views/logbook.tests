import test_tabs { BrowserTab, css, open_tab, wait }
import ../helpers { allowance, fly, notebook, open_day }

with test_tabs

fn column(tab: BrowserTab, number: Int) -> List<Text> {
  tab.texts(css(".logbook tbody td:nth-child({number})"))
}

test "a flight is written down when it lands, and the flights can be sorted" {
  tab = open_tab("/")
  expect tab.is_visible("Each flight is written down here once it lands.")
  fly(tab, 800, 20, 20, 32)
  fly(tab, 400, 7, 0, 14)
  tab.click("Launch")
  expect tab.texts(css(".logbook tbody tr:first-child td")) == [
    "1",
    "800 mL",
    "20",
    "20° right",
    "3.2 s",
    "37.7 m",
    "49 m right",
    "Lost 20 and 30 m over the fence",
    "Watch",
  ]
  expect column(tab, 1) == ["1", "2"] and tab.is_disabled("Watch flight 1")
  tab.click("Skip to the landing")
  tab.click("Peak")
  expect column(tab, 6) == ["6.7 m", "6.7 m", "37.7 m"]
}

test "watching a flight again costs nothing, and the graphs stay with it until the next launch" {
  tab = open_tab("/")
  fly(tab, 800, 20, 0, 32)
  fly(tab, 400, 7, 0, 14)
  tab.click("Watch flight 1")
  wait(300ms)
  expect tab.is_visible("Pumping…") and tab.is_visible("2 of 4 read")
  tab.click("Skip to the landing")
  expect tab.is_visible("peak of 43.9 m at 3.2 s") and allowance(tab) == "73 of 100 strokes left"
  tab.click("Watch flight 1")
  fly(tab, 400, 12, 0, 20)
  expect tab.texts(css(".report h2")) == ["Brought back 10 m"]
}

test "a flight that was picked on one day isn't looked for on another" {
  tab = open_tab("/")
  open_day(tab, "Tuesday")
  fly(tab, 0, 1, 0, 32)
  open_day(tab, "Monday")
  fly(tab, 800, 20, 0, 32)
  fly(tab, 400, 7, 0, 14)
  tab.click("Watch flight 2")
  open_day(tab, "Tuesday")
  expect tab.texts(css(".report h2")) == ["No lift-off"] and notebook(tab) == "No readings yet"
}
