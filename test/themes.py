#!/usr/bin/env -S python3 -B
"""The stars and the allowance's bar can be read from the screen without their colors."""
from chromium import becomes, new_browser

THEMES = [(scheme, forced) for forced in ["none", "active"] for scheme in ["light", "dark"]]

# A difference in lightness that's smaller than this is taken to be invisible.
FAINT = 40


def shape(star):
    """It's solid if there's ink in the middle of its ink."""
    paper = star[0][0]
    ink = {(x, y) for y, row in enumerate(star) for x, it in enumerate(row) if abs(it - paper) > FAINT}
    if not ink:
        return " "
    middle = tuple(round(sum(along) / len(ink)) for along in zip(*ink))
    return "★" if middle in ink else "☆"


def stars_seen(browser, place):
    shapes = "".join(shape(star) for star in browser.pictures(f"{place} .stars > *"))
    return [shapes[i : i + 3] for i in range(0, len(shapes), 3)]


def bar_seen(browser):
    """What's left, and the part of that which is striped, in hundredths of the bar."""
    rows = browser.pictures(".bar")[0]
    row = rows[len(rows) // 2]
    edges = [
        100 * x / len(row) for x in range(8, len(row) - 8) if abs(row[x + 1] - row[x - 1]) > FAINT
    ]
    return (edges[-1], edges[-1] - edges[0]) if edges else (0, 0)


def expect_bar(browser, left, cost):
    # A stripe is about as wide as this, and the first or the last may match its neighbor.
    seen = bar_seen(browser)
    assert abs(seen[0] - left) < 2 and abs(seen[1] - cost) < 3, (seen, left, cost)


def a_two_star_monday(browser):
    browser.fly(500, 12, 30, 30)
    becomes(["78 of 100 strokes left"], lambda: browser.texts(".allowance p"))
    expect_bar(browser, left=78, cost=12)
    browser.fly(800, 20, 0, 32)
    browser.fly(600, 13, 0, 25)
    becomes(["★★☆"], lambda: stars_seen(browser, ".discovery"))
    for day in ["Monday", "Tuesday"]:
        browser.click(day)
        becomes(["★★☆"] + ["☆☆☆"] * 4, lambda: stars_seen(browser, "[role=tab]"))


# Monday takes 33 strokes, after any that are wasted. Its best only gets better.
def every_count_of_stars(browser):
    for wasted, stars in [(40, "★☆☆"), (13, "★★☆"), (0, "★★★")]:
        if wasted:
            browser.fly(0, wasted, 0, 30)
        browser.fly(800, 20, 0, 32)
        browser.fly(600, 13, 0, 25)
        becomes([stars], lambda: stars_seen(browser, ".discovery"))
        for day in ["Friday", "Monday"]:
            browser.click(day)
            becomes([stars] + ["☆☆☆"] * 4, lambda: stars_seen(browser, "[role=tab]"))
        browser.click("Fly Monday again")
        browser.click("Start over", "dialog button")


def a_bar_that_runs_down(browser):
    left = 100
    for strokes in [5, 40, 25]:
        browser.fly(0, strokes, 0, 30)
        left -= strokes
        expect_bar(browser, left, cost=strokes)


for theme in THEMES:
    for test in [every_count_of_stars, a_bar_that_runs_down, a_two_star_monday]:
        print(*theme, test.__name__)
        with new_browser() as browser:
            browser.set_theme(*theme)
            browser.visit()
            test(browser)
