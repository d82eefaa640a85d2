import test_tabs { css, open_tab }
import ./steps { choose }

with test_tabs

test "the garment that's picked from the rail is still picked after a reload" {
  tab = open_tab("/")
  tab.click("Try on the Tea dress")
  tab.reload()
  expect tab.attribute("Try on the Tea dress", "aria-pressed") == "true"
  expect tab.attribute("Try on the Boiler suit", "aria-pressed") == "false"
}

test "the page fits a phone, with a question, a clash and the chart open" {
  set_time_limit(120s)
  tab = open_tab("/")
  tab.resize(340, 640)
  tab.click("See an example")
  tab.click("Compare every size")
  tab.click("Tailored blazer in L: Waist loose")
  choose(tab, "Snug")
  expect not tab.overflows_horizontally(css("dialog"))
  tab.click("Close")
  expect tab.count(css(".suspect")) == 3
  expect not tab.overflows_horizontally(css("html"))
}

test "random steps don't break the page" {
  set_time_limit(120s)
  tab = open_tab("/")
  tab.click(each("See an example", "Add a garment"))
  tab.run_random_steps(120)
}
