// Choosing a close or a roomy fit on the page.
import test_tabs { BrowserTab, css, open_blank_tab, open_tab, role }
import ../steps {
  add_garment, advice_for, advice_shown, answers_given, drawing, measurements, prefer, show_length,
  show_size,
}

with test_tabs

fn chosen(tab: BrowserTab) -> List<Text> { tab.texts(css(".preference [aria-pressed=true]")) }

fn open_with_tee(size: Str) -> BrowserTab {
  tab = open_tab("/")
  add_garment(tab, "Everyday tee", size, ["Right", "Right", "Right"])
  tab
}

test "the advice, the drawing and the chart follow her choice, and go back with it" {
  tab = open_with_tee("M")
  expect chosen(tab) == ["As designed"] and advice_for(tab, "Everyday tee") == ["Your size is M"]
  tab.click("Compare every size")
  (screen, ranges, given) = (tab.screen(), measurements(tab), answers_given(tab))
  (cells, saved) = (tab.texts(css(".chart .cell")), tab.stored(:local, "wardrobe"))
  expect ranges[1] == "85.5–95.5 cm" and cells.size == 21

  prefer(tab, "Close")
  expect advice_for(tab, "Everyday tee")
    == ["Your size is S", "For a close fit, that's one size down from your usual M."]
  expect drawing(tab)
    == "Everyday tee in S: shoulders snug or right, chest snug or right, waist snug or right"
  expect tab.texts(css(".swing-tag, [role=tab] b, .chart b")) == ["S", "S", "S"]
  expect measurements(tab) == ranges and tab.texts(css(".chart .cell")) == cells

  prefer(tab, "Roomy")
  expect advice_for(tab, "Everyday tee")[..3] == [
    "The best guess is L",
    "For a roomy fit, that's one size up from your usual M.",
    "It could be baggy in the chest and waist.",
  ]
  expect measurements(tab) == ranges and tab.texts(css(".chart .cell")) == cells
  expect answers_given(tab) == given and tab.stored(:local, "wardrobe") == saved

  prefer(tab, "As designed")
  expect tab.screen() == screen
}

test "a size down that might be too tight is a best guess, with a question to settle it" {
  tab = open_tab("/")
  add_garment(tab, "Oxford shirt", "M", ["Right", "Right", "Right", "Right"])
  prefer(tab, "Close")
  expect advice_for(tab, "Oxford shirt")[..3] == [
    "The best guess is S",
    "For a close fit, that's one size down from your usual M.",
    "It could still be too tight in the chest.",
  ]
  expect tab.texts(css(".surer h4")) == ["To be surer of the chest"]
}

test "a size down that must be too tight isn't recommended, and she's told where it pulls" {
  tab = open_tab("/")
  add_garment(tab, "Oxford shirt", "M", ["Right", "Snug", "Right", "Right"])
  prefer(tab, "Close")
  expect advice_for(tab, "Oxford shirt") == [
    "Your size is M",
    "There's no closer fit than your usual size.",
    "It will be snug in the chest.",
    "S and smaller would be too tight in the chest.",
  ]
  expect tab.texts(css(".swing-tag, [role=tab] b")) == ["M", "M"]
}

test "when all that's known is that a shirt is too small, each fit steps from the best guess" {
  tab = open_tab("/")
  add_garment(tab, "Oxford shirt", "S", ["Not sure", "Too tight", "Not sure", "Short"])
  expect advice_for(tab, "Oxford shirt")[0] == "The best guess is L"
  prefer(tab, "Close")
  expect advice_for(tab, "Oxford shirt") == [
    "The best guess is M Tall",
    "For a close fit, that's one size down from your usual L.",
    "It could still be too tight in the chest.",
    "Too little is known about the shoulders and waist.",
    "S and smaller would be too tight in the chest.",
  ]
  prefer(tab, "Roomy")
  expect advice_for(tab, "Oxford shirt")[0] == "The best guess is XL"
}

test "the drawing opens on the new size in its own best length, whatever she was looking at" {
  tab = open_tab("/")
  add_garment(tab, "Slouchy sweater", "M", ["Right", "Right", "Right"])
  add_garment(tab, "Trench coat", "S", ["Not sure", "Not sure", "Not sure", "Short"])
  expect measurements(tab)[5] == "62–63 cm"
  expect advice_for(tab, "Slouchy sweater")[0] == "Your size is M"
  tab.click("Compare every size")
  show_size(tab, :xl)
  show_length(tab, :petite)
  prefer(tab, "Close")
  expect drawing(tab).starts_with("Slouchy sweater in S Tall:")
    and drawing(tab).ends_with("sleeves right")
  expect tab.texts(css(".mirror b, .chart b")) == ["Tall", "S", "S Tall"]
  expect advice_for(tab, "Slouchy sweater")[..2]
    == ["Your size is S Tall", "For a close fit, that's one size down from your usual M."]
}

test "the note has her usual size's whole label, and the hem is the new size's" {
  tab = open_tab("/")
  add_garment(tab, "Skinny jeans", "M Petite", ["Right", "Right", "Right", "Too long"])
  expect measurements(tab)[6] == "at most 66 cm"
  usual = advice_for(tab, "Skinny jeans")
  expect usual[0] == "The closest is M Petite"
    and usual.has("It's safe to take the legs up by 6 cm.")
  prefer(tab, "Roomy")
  roomy = advice_for(tab, "Skinny jeans")
  expect roomy[..2] == [
    "The best guess is L Petite",
    "For a roomy fit, that's one size up from your usual M Petite.",
  ]
  expect roomy.filter(note => note.contains("safe")) == ["It's safe to take the legs up by 7 cm."]
}

test "at either end of the sizes she keeps her usual one, and the drawing stays as it is" {
  (size, choice, word) = each(("XS", "Close", "closer"), ("3XL", "Roomy", "roomier"))
  tab = open_with_tee(size)
  tab.click("Try on the Everyday tee")
  show_size(tab, :m)
  prefer(tab, choice)
  expect drawing(tab).starts_with("Everyday tee in M:")
  expect advice_for(tab, "Everyday tee")[..2]
    == ["Your size is {size}", "There's no {word} fit than your usual size."]
}

test "her choice outlasts a reload, and serves another style and another tab" {
  tab = open_with_tee("M")
  other = open_tab("/")
  prefer(tab, "Close")
  tab.reload()
  for each_tab in [tab, other] {
    expect advice_for(each_tab, "Slouchy sweater")[..2]
      == ["Your size is XS", "For a close fit, that's one size down from your usual S."]
    expect chosen(each_tab) == ["Close"]
  }
}

test "her choice serves the example, and one that's made there is kept" {
  tab = open_tab("/")
  prefer(tab, "Roomy")
  tab.click("See an example")
  expect advice_for(tab, "Boiler suit")[1]
    == "For a roomy fit, that's one size up from your usual L."
  prefer(tab, "Close")
  tab.click("Use my own clothes")
  tab.reload()
  expect chosen(tab) == ["Close"] and tab.stored_keys(:local) == ["choices"]
}

test "choosing a fit keeps a unit that another tab has only just chosen" {
  tab = open_tab("/")
  tab.store(:local, "choices", `{"unit":"inches"}`, is_heard: false)
  prefer(tab, "Roomy")
  tab.reload()
  expect chosen(tab) == ["Roomy"] and tab.attribute("inches", "aria-pressed") == "true"
}

test "choices that were saved without a fit open as designed, and no fit finds a size from nothing" {
  tab = open_blank_tab()
  tab.store(:local, "choices", `{"wanted":"tee","unit":"inches"}`)
  tab.visit("/")
  expect tab.texts(css("[aria-pressed=true]")) == ["inches", "Everyday tee", "As designed"]
  for choice in ["Close", "Roomy", "As designed"] {
    prefer(tab, choice)
    expect chosen(tab) == [choice]
    expect advice_shown(tab)
      == ["No size yet", "First say how something you own fits in the shoulders, chest or waist."]
  }

  expect tab.stored_keys(:local) == ["choices"]
}

// The advice has its narrowest column at 700 pixels.
test "the choices fit above the recommendation on a small screen, and work by keyboard" {
  set_time_limit(120s)
  tab = open_blank_tab()
  tab.add_touch_screen()
  tab.visit("/")
  tab.resize(each(360, 700), 640)
  tab.click("See an example")
  expect tab.is_visible(role(:group, "How do you like it to fit?"))
  tab.focus("Try on the Pencil skirt")
  for (choice, key, tag) in [
    ("Close", "enter", "L"), ("As designed", "space", "L"), ("Roomy", "enter", "XL Petite"),
  ] {
    tab.press("tab")
    tab.press(key)
    expect chosen(tab) == [choice] and tab.is_focused(choice)
    expect tab.texts(css(".swing-tag")) == [tag]
  }

  for part in ["html", ".advice", ".preference .segmented"] {
    expect not tab.overflows_horizontally(css(part))
  }

  box = tab.bounding_box(css(".preference"))
  expect box.y + box.height <= tab.bounding_box(css(".verdict")).y
}
