#!/usr/bin/env -S python3 -B
"""With reduced motion the field keeps still, pixel for pixel, until a launch plays."""
import time

from chromium import becomes, new_browser


def field(browser):
    """The field's picture, once the page has had a few frames to paint it."""
    for _ in range(5):
        browser.run("new Promise(requestAnimationFrame)")
    return browser.run("document.querySelector('.field canvas').toDataURL()")


for motion, is_still in [("reduce", True), ("no-preference", False)]:
    print(motion)
    with new_browser() as browser:
        browser.set_theme("light", "none", motion)
        browser.visit()
        browser.click("Friday")
        before = field(browser)
        time.sleep(2)
        assert (field(browser) == before) == is_still

        browser.launch(800, 20, 0, 32)
        becomes(True, lambda: browser.texts(".close-up p")[0].endswith(" m up"))
        in_the_air = field(browser)
        becomes(False, lambda: field(browser) == in_the_air)
        becomes(["Launch"], lambda: browser.texts(".launch"))
