import test_tabs { BrowserTab, css, open_tab }
import ../catalog { Style }
import ../helpers { said, wardrobe_of }
import ../model { Figure }
import ../shoppers { shopper }
import ../steps { add_garment, advice_for, choose, measurements, open_with, start_garment }

with test_tabs

// At the waist, the skirt clashes with both the chinos and the trousers. The jeans agree with all.
fn open_with_clash() -> BrowserTab {
  tab = open_tab("/")
  add_garment(tab, "Pencil skirt", "L", ["Too tight"])
  add_garment(tab, "Skinny jeans", "XS", ["Too tight"])
  add_garment(tab, "Straight chinos", "M", ["Right"])
  add_garment(tab, "Wide trousers", "M", ["Right"])
  tab
}

test "answers that clash are shown together, with what each implies, and give no range" {
  tab = open_with_clash()
  expect tab.is_focused(css("#clashes"))
  expect tab.texts(css(".clash h4"))
    == ["Straight chinos in M", "Wide trousers in M", "Pencil skirt in L"]
  expect tab.texts(css(".clash [aria-pressed=true]")) == ["Right", "Right", "Too tight"]
  expect tab.texts(css(".clash strong")) == ["73.5–77.5 cm", "75.5–79.5 cm", "over 89 cm"]
  expect measurements(tab)[2] == "answers disagree"
  expect tab.count(css(".measurement .possible")) == 0

  // 89 cm is the middle of the waist's tape.
  expect tab.attribute(css(".suspect:last-child .possible"), "style") == "left: 50%; width: 50%;"
}

test "a clash stays until every part of it is corrected" {
  tab = open_with_clash()
  tab.click("Straight chinos in M, waist: not sure")
  tab.reload()
  expect tab.texts(css(".clash h4")) == ["Wide trousers in M", "Pencil skirt in L"]
  tab.click("Pencil skirt in L, waist: loose")
  expect tab.count(css("#clashes")) == 0
  expect tab.is_visible("Your answers about the waist agree now.")
  expect measurements(tab)[2] == "76.5–79.5 cm"
}

test "removing the odd garment out ends the clash" {
  tab = open_with_clash()
  tab.click(css(".suspect:last-child [data-tip=Remove]"))
  expect measurements(tab)[2] == "75.5–77.5 cm"
}

test "sleeves that clash hold up a sweater, but not a tee" {
  tab = open_tab("/")
  add_garment(tab, "Oxford shirt", "M", ["Right", "Right", "Right", "Too short"])
  add_garment(tab, "Tailored blazer", "M", ["Not sure", "Not sure", "Not sure", "Long"])
  expect tab.texts(css(".clash :is(h3, h4, strong)")) == [
    "Arm: no measurement agrees with all of these",
    "Oxford shirt in M",
    "over 63.5 cm",
    "Tailored blazer in M",
    "54.5–57.5 cm",
  ]
  expect advice_for(tab, "Slouchy sweater")
    == ["No size until your answers agree", "Your answers about the sleeves can't all be true."]
  expect advice_for(tab, "Everyday tee")
    == ["Your size is M", "XS would be too tight in the chest."]
}

test "she's told of a clash as she answers, and each area's is listed apart" {
  tab = open_tab("/")
  add_garment(tab, "Pencil skirt", "L", ["Too tight", "Too tight"])
  start_garment(tab, "Pencil skirt", "S")
  choose(tab, "Too tight")
  expect not tab.has_text(css(".reasoning"), "disagrees")
  choose(tab, "Loose")
  expect tab.has_text(css(".reasoning"), "disagrees")
  tab.click("Next")
  choose(tab, "Loose")
  tab.click("Done")
  expect tab.count(css(".clash[data-area=waist] .suspect")) == 2
  expect tab.count(css(".clash[data-area=hips] .suspect")) == 2
}

test "any wardrobe's clashing answers are all shown, until the last is corrected" (
  seed: u32,
  wanted: Style,
) {
  set_time_limit(120s)
  var owned = shopper(seed, slips: 50)
  tab = open_with(owned)

  // A clash is shown even if it has no bearing on the new garment.
  tab.click("Try on the {wanted.title}")
  loop {
    for area in Area.all {
      expect_clash_shown(tab, area, model.clashing(owned.answers, area))
    }

    figure = Figure(owned.answers)
    expect measurements(tab) == Area.all.map(area => figure.reading(area))

    clashing = Area.all.flat_map(area => model.clashing(owned.answers, area))
    expect tab.is_visible(css("#clashes")) == not clashing.is_empty()
    doubted = clashing.get(Int(seed) % max(clashing.size, 1)) else break
    tab.click("{doubted.garment.title()}, {words.part(doubted.area)}: not sure")
    owned = owned.after(:tell(Answer { ..doubted, feel: none }))
  }
}

fn expect_clash_shown(tab: BrowserTab, area: Area, clashing: [Answer]) {
  group = "#clashes .clash[data-area={area.name}]"
  in_order =
    clashing.sorted_by(it => (Int(it.garment.style), Int(it.garment.size), Int(it.garment.length)))
  expect tab.texts(css("{group} h4")) == in_order.map(it => it.garment.title())
  expect tab.texts(css("{group} [aria-pressed=true]"))
    == in_order.map(it => words.capitalized(words.answer(area, it.feel)))
  expect tab.texts(css("{group} strong")) == in_order.map(it => Figure([it]).reading(area))
}

test "a clash is shown in whichever one area it's in" {
  area = each(Area.all)
  clashing = [said(:boiler_suit, :s, area, :too_loose), said(:boiler_suit, :l, area, :too_tight)]
  expect_clash_shown(open_with(wardrobe_of(clashing)), area, clashing)
}
