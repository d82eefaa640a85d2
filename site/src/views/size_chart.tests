import test_tabs { css, open_tab }
import ../steps { add_garment }

test "the chart has each size's own measurements, and how they'll feel" with test_tabs {
  tab = open_tab("/")

  // That's hips of 97.5 to 103 cm.
  add_garment(tab, "Straight chinos", "M", ["Not sure", "Right"])
  tab.click("Try on the Pencil skirt")
  tab.click("Compare every size")
  expect tab.texts(css(".chart thead th")) == ["Size", "Waist", "Hips"]
  expect tab.texts(css(".chart td:last-child small"))
    == ["92 cm", "98 cm", "104 cm", "110 cm", "116 cm", "122 cm", "128 cm"]
  expect tab.texts(css(".chart td:last-child .tag")) == [
    "too tight", "too tight to right", "right or loose", "loose or baggy", "baggy", "baggy",
    "baggy",
  ]
  expect tab.texts(css(".chart s")) == ["XS"] and tab.texts(css(".chart b")) == ["M"]
}
