import test_tabs { css, open_tab }
import ../steps { add_garment, choose, give_answers, measurements, start_garment }

with test_tabs

const unknown = "not known yet"

test "each answer gives its own area a range, in either unit" {
  tab = open_tab("/")
  expect measurements(tab).all(text => text == unknown)
  add_garment(tab, "Oxford shirt", "M", ["Snug", "Too tight", "Not sure", "Too long"])
  expect measurements(tab)
    == ["40.5–42 cm", "over 100 cm", unknown, unknown, unknown, "at most 54.5 cm", unknown]
  tab.click("inches")
  tab.reload()
  expect tab.texts(css("[data-area=arm] .tick")) == ["20", "22", "24", "26", "28"]
  expect measurements(tab)
    == ["15.9–16.5 in", "over 39.4 in", unknown, unknown, unknown, "at most 21.5 in", unknown]
}

test "a second garment narrows the range, and the mark on its tape" {
  tab = open_tab("/")
  mark = css("[data-area=hips] .possible")
  expect tab.count(mark) == 0

  // These are made for hips of 102 cm, and pull beyond 112. The tape goes from 70 to 150.
  add_garment(tab, "Wide trousers", "M", ["Not sure", "Right"])
  expect measurements(tab)[3] == "99.5–107 cm"
  expect tab.attribute(mark, "style") == "left: 36.875%; width: 9.375%;"

  // These are made for 100 cm, and pull beyond 106.
  add_garment(tab, "Straight chinos", "M", ["Not sure", "Too tight"])
  expect measurements(tab)[3] == "106–107 cm"
  expect tab.attribute(mark, "style") == "left: 45%; width: 1.25%;"
}

test "the dialog explains how room and stretch lead to the range" {
  tab = open_tab("/")
  start_garment(tab, "Skinny jeans", "L")
  choose(tab, "Not sure")
  expect tab.texts(css(".reasoning p"))
    == ["It measures 78 cm here, is meant to fit exactly, and stretches by 6%."]
  tab.click("Next")
  choose(tab, "Snug")
  expect tab.texts(css(".reasoning p")) == [
    "It measures 100 cm here, is meant to be 2 cm smaller than you, and stretches by 12%."
      + " So you measure 107–112 cm.",
  ]
}

test "the dialog explains a cut that has no stretch, and sleeves and legs, in either unit" {
  tab = open_tab("/")
  reasoning = css(".reasoning p")
  start_garment(tab, "Trench coat", "M Petite")
  give_answers(tab, ["Not sure", "Right"])
  expect tab.texts(reasoning) == [
    "It measures 108 cm here, is meant to leave 14 cm of room, and doesn't stretch."
      + " So you measure 91.5–101 cm.",
  ]
  tab.click("Next")
  give_answers(tab, ["Not sure", "Right"])
  expect tab.texts(reasoning)
    == ["It measures 61.5 cm here, and is meant to hang 3 cm long. So you measure 57–60 cm."]
  tab.click("Done")
  tab.click("inches")
  start_garment(tab, "Skinny jeans", "M Tall")
  give_answers(tab, ["Not sure", "Not sure", "Not sure", "Too short"])
  expect tab.texts(reasoning)
    == ["It measures 30.3 in here, and is meant to stop 1.2 in short. So you measure over 33.9 in."]
}
