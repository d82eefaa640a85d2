import json
import test_tabs { css, open_tab }
import ./catalog { LabelSize, Style }
import ./helpers { said, wardrobe_of }
import ./steps {
  advice_shown, choose, drawing, garments, give_answers, measurements, start_garment,
}
import ./wardrobe { Answer }

with test_tabs

// README.md walks through this, press for press.
test "a shirt and a pair of chinos are enough to size the suit" {
  tab = open_tab("/")
  start_garment(tab, "Oxford shirt", "M")
  give_answers(tab, ["Right", "Snug", "Right", "Right"])
  tab.click("Done")
  start_garment(tab, "Straight chinos", "M")
  give_answers(tab, ["Right", "Right", "Right", "Short"])
  tab.click("Done")
  expect measurements(tab)[1] == "96–100 cm" and measurements(tab)[6] == "80–84 cm"
  expect advice_shown(tab) == [
    "Your size is M Tall",
    "The sleeves will be long.",
    "It's safe to take the sleeves up by 1.5 cm.",
    "S and smaller would be too tight in the chest.",
  ]
  expect drawing(tab)
    == "Boiler suit in M Tall: shoulders right, chest snug or right, waist right, hips right,"
      + " thighs right, sleeves long, legs right"
}

test "the garment that's picked from the rail is still picked after a reload" {
  tab = open_tab("/")
  tab.click("Try on the Tea dress")
  tab.reload()
  expect tab.attribute("Try on the Tea dress", "aria-pressed") == "true"
  expect tab.attribute("Try on the Boiler suit", "aria-pressed") == "false"
}

test "the page fits a phone, with a question, a clash and the chart open" {
  set_time_limit(120s)
  tab = open_tab("/")
  tab.resize(340, 640)
  tab.click("See an example")
  tab.click("Compare every size")
  tab.click("Tailored blazer in L: Waist loose")
  choose(tab, "Snug")
  expect not tab.overflows_horizontally(css("dialog"))
  tab.click("Close")
  expect tab.count(css(".suspect")) == 3
  expect not tab.overflows_horizontally(css("html"))
}

test "random steps don't break the page" {
  set_time_limit(120s)
  tab = open_tab("/")
  tab.click(each("See an example", "Add a garment"))
  tab.run_random_steps(120)
}

test "the page copes with every garment in the catalog, all said to be right" {
  set_time_limit(120s)
  var answers = List<Answer>()
  for style in Style.all {
    for size in LabelSize.all {
      for length in style.lengths() {
        for area in style.areas() {
          answers.push(said(style, size, area, :right, length: length))
        }
      }
    }
  }

  tab = open_tab("/")
  tab.store(:local, "wardrobe", json.encode(wardrobe_of(answers)))
  tab.reload()
  expect garments(tab).size == 210 and tab.count(css(".suspect")) == answers.size
  expect tab.is_visible("No size until your answers agree")
}
