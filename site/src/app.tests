import test_tabs { css, open_tab, wait }

with test_tabs

test "each day has its own sky" {
  tab = open_tab("/")
  wait(100ms)
  sunny = tab.color_at(css(".field canvas"), 100, 200)
  tab.click("Friday")
  wait(100ms)
  stormy = tab.color_at(css(".field canvas"), 100, 200)
  expect sunny.b > 230 and stormy.b < 180 and stormy.a == 255
}
