#!/usr/bin/env -S python3 -B
"""A launch or a start over that's 2 seconds old outlasts a killed browser."""
import time

from chromium import becomes, new_browser

LAUNCH_AT_ONCE = """
new MutationObserver((_, observer) => {
  const button = document.querySelector('.launch')
  if (button) { observer.disconnect(); button.click() }
}).observe(document, { subtree: true, childList: true })
"""


def column(browser, heading):
    before = browser.texts(".logbook th").index(heading)
    return browser.texts(f".logbook tbody td:nth-child({before + 1})")


def on_show(browser):
    return {
        "day": browser.texts(".logbook h2")[0].removesuffix("'s logbook"),
        "flights": column(browser, "Strokes"),
        "strokes": browser.texts(".allowance p, .score")[0],
        "stars": len(browser.texts("[role=tab] .earned")),
    }


def kill_and_reopen(browser):
    time.sleep(2)
    browser.kill()
    browser.start()
    browser.visit()


def expect_for_good(browser, **expected):
    becomes(expected, lambda: on_show(browser))
    browser.visit()
    assert on_show(browser) == expected, on_show(browser)


# Chromium writes a page's first texts to its disk after 5 seconds, and later ones after a minute.
def let_first_save_settle():
    time.sleep(8)


def start_over(browser):
    browser.click("Start over")
    browser.click("Start over", "dialog button")


def a_finished_day_comes_back(browser):
    browser.launch(800, 20, 0, 32)
    let_first_save_settle()
    browser.run("document.querySelector('.skip')?.click()")
    browser.launch(600, 13, 0, 25)
    kill_and_reopen(browser)
    expect_for_good(
        browser, day="Monday", flights=["20", "13"], strokes="Monday took 33 strokes.", stars=3
    )


def a_flight_in_the_air_comes_back_once_and_then_its_start_over(browser):
    browser.click("Wednesday")
    browser.launch(1000, 27, 0, 40)
    kill_and_reopen(browser)
    expected = dict(day="Wednesday", flights=["27 + 10"], strokes="113 of 150 strokes left", stars=0)
    becomes(expected, lambda: on_show(browser))
    assert browser.texts(".slider b") == ["1000 mL", "27 · 5.5 bar", "upright", "4.0 s"]

    start_over(browser)
    kill_and_reopen(browser)
    expect_for_good(browser, day="Wednesday", flights=[], strokes="150 of 150 strokes left", stars=0)


# The page opens on the old week, and Launch is pressed before the start over has come back.
def a_hasty_launch_brings_back_no_flight_that_was_started_over(browser):
    flight = '{"water":800,"strokes":20,"tilt":0,"timer":32}'
    browser.run(f"""localStorage.diary = '{{"entries":{{"monday":{{"launches":[{flight}]}}}}}}'""")
    let_first_save_settle()
    browser.visit()
    start_over(browser)
    time.sleep(2)
    browser.kill()
    browser.start()
    browser.send("Page.addScriptToEvaluateOnNewDocument", source=LAUNCH_AT_ONCE)
    browser.visit()

    # That launch is dropped, unless the start over had already come back.
    becomes(True, lambda: on_show(browser)["strokes"].split()[0] in ["100", "88"])


for test in [
    a_finished_day_comes_back,
    a_flight_in_the_air_comes_back_once_and_then_its_start_over,
    a_hasty_launch_brings_back_no_flight_that_was_started_over,
]:
    with new_browser() as browser:
        browser.visit()
        test(browser)
