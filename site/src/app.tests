import test_tabs { open_tab }

with test_tabs

test "the garment that's picked from the rail is still picked after a reload" {
  tab = open_tab("/")
  tab.click("Try on the Tea dress")
  tab.reload()
  expect tab.attribute("Try on the Tea dress", "aria-pressed") == "true"
  expect tab.attribute("Try on the Boiler suit", "aria-pressed") == "false"
}
