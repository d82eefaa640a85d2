// Answers whose ranges only touch, as the page shows them.
import test_tabs { BrowserTab, css, open_tab }
import ./helpers { said, wardrobe_of }
import ./steps { add_garment, advice_shown, measurements, open_with, remove_garment, show_size }

with test_tabs

// These put her chest at 89.5–96 cm, 84.5–89.5 cm and 90–94 cm.
const right_shirt = said(:oxford, :m, :chest, :right)
const loose_blazer = said(:blazer, :m, :chest, :loose)
const snug_shirt = said(:oxford, :s, :chest, :snug)

fn marked_feel(tab: BrowserTab, area: Str) -> Text {
  tab.texts(css(".mark[data-area={area}] .feel"))[0]
}

test "ranges that share just one measurement give her that, and a size" {
  tab = open_with(wardrobe_of([right_shirt, loose_blazer]))
  expect tab.count(css("#clashes")) == 0 and measurements(tab)[1] == "about 89.5 cm"
  tab.click("Try on the Oxford shirt")
  expect tab.texts(css(".swing-tag")) == ["S"] and tab.texts(css("[role=tab] s")) == ["XS"]
  expect marked_feel(tab, "chest") == "right"
  show_size(tab, :m)
  expect marked_feel(tab, "chest") == "right or loose"
  tab.click("inches")
  expect measurements(tab)[1] == "about 35.2 in"
  tab.click("centimeters")
  remove_garment(tab, "Tailored blazer in M")
  expect measurements(tab)[1] == "89.5–96 cm"
}

test "a single measurement has a mark that can be seen, at its place on the tape" {
  tab = open_with(wardrobe_of([right_shirt, loose_blazer]))
  tape = tab.bounding_box(css("[data-area=chest] .tape"))
  mark = tab.bounding_box(css("[data-area=chest] .possible"))
  expect mark.width >= 4.0 and mark.height == tape.height

  // The tape goes from 60 to 150 cm.
  expect (mark.x + mark.width / 2.0 - (tape.x + tape.width * 29.5 / 90.0)).abs() < 0.5
}

test "two answers that share an end don't contradict each other, in a clash or in the dialog" {
  tab = open_with(wardrobe_of([right_shirt, loose_blazer, snug_shirt]))
  expect tab.texts(css(".clash h4")) == ["Oxford shirt in S", "Tailored blazer in M"]
  expect measurements(tab)[1] == "answers disagree"
  tab.click("Oxford shirt in M: Chest right")
  expect not tab.has_text(css(".reasoning"), "disagrees with another")
  tab.click("Close")
  tab.click("Tailored blazer in M: Chest loose")
  expect tab.has_text(css(".reasoning"), "disagrees with another")
  tab.click("Close")
  tab.click("Oxford shirt in S, chest: right")
  expect tab.is_visible("Your answers about the chest agree now.")
  expect measurements(tab)[1] == "about 89.5 cm"
}

test "a size that turns too tight just at her measurement is uncertain, and isn't struck out" {
  tab = open_tab("/")
  add_garment(tab, "Oxford shirt", "M", ["Right"])
  add_garment(tab, "Tailored blazer", "XL", ["Right"])
  expect measurements(tab)[0] == "about 40.5 cm"
  tab.click("Try on the Oxford shirt")
  show_size(tab, :s)
  expect marked_feel(tab, "shoulders") == "too tight or snug"
    and tab.texts(css("[role=tab] s")) == ["XS"]
}

test "if such a size is recommended, it's a best guess that could still be too tight" {
  tab = open_tab("/")

  // These share only 46 cm, which is as far as the largest dress's shoulders go.
  add_garment(tab, "Tailored blazer", "3XL", ["Right"])
  add_garment(tab, "Trench coat", "2XL", ["Snug"])
  tab.click("Try on the Tea dress")
  expect advice_shown(tab) == [
    "The best guess is 3XL",
    "It could still be too tight in the shoulders.",
    "Too little is known about the chest, waist and hips.",
    "2XL and smaller would be too tight in the shoulders.",
  ]
}

test "a range that's over a measurement leaves that out" {
  tab = open_tab("/")
  add_garment(tab, "Oxford shirt", "M", ["Right"])
  add_garment(tab, "Oxford shirt", "S", ["Too tight"])
  expect tab.texts(css(".clash strong")) == ["over 40.5 cm", "37.5–40.5 cm"]
}

test "a range that's at most a measurement takes that in" {
  tab = open_tab("/")
  add_garment(tab, "Oxford shirt", "M", ["Baggy"])
  add_garment(tab, "Tailored blazer", "M", ["Loose"])
  expect measurements(tab)[0] == "about 34.5 cm"
}
