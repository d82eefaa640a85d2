import test_tabs { css, open_tab, wait }
import ../steps { add_garment, answers_given, garments, measurements }

with test_tabs

test "removing a garment leaves the page and its storage as if it had never been mentioned" {
  without = open_tab("/", browser: "other")
  add_garment(without, "Oxford shirt", "M", ["Right", "Right", "Right"])
  add_garment(without, "Pencil skirt", "M", ["Right", "Snug"])

  // The blazer narrows the shoulders, and clashes at the chest.
  tab = open_tab("/")
  add_garment(tab, "Oxford shirt", "M", ["Right", "Right", "Right"])
  add_garment(tab, "Tailored blazer", "L", ["Right", "Too tight", "Loose", "Long"])
  add_garment(tab, "Pencil skirt", "M", ["Right", "Snug"])
  expect tab.screen() != without.screen()
  tab.click(css(".owned [aria-label='Remove the Tailored blazer in L']"))

  // The toast has to go, and so does the tooltip of the button that's now under the pointer.
  tab.hover(css("h1"))
  wait(15s)
  expect tab.screen() == without.screen()
  expect tab.stored(:local, "wardrobe") == without.stored(:local, "wardrobe")
  expect tab.stored(:local, "wardrobe") is not none
}

test "Undo brings a garment back, but keeps an answer that's newer" {
  tab = open_tab("/")
  add_garment(tab, "Pencil skirt", "M", ["Right", "Snug"])
  tab.click("Remove the Pencil skirt in M")
  expect garments(tab) == []
  add_garment(tab, "Pencil skirt", "M", ["Loose"])
  expect answers_given(tab) == ["Waist loose", "Hips?"]
  tab.click("Undo")
  expect answers_given(tab) == ["Waist loose", "Hips snug"]
}

test "a double click removes one garment" {
  tab = open_tab("/")
  add_garment(tab, "Pencil skirt", "S", ["Not sure"])
  add_garment(tab, "Pencil skirt", "M", ["Not sure"])
  tab.double_click(css(".owned:first-child [data-tip=Remove]"))
  expect garments(tab) == ["Pencil skirt in M"]
}

test "a misread label can be corrected, but not to a size that she has also described" {
  tab = open_tab("/")
  add_garment(tab, "Oxford shirt", "XS", ["Not sure"])
  add_garment(tab, "Oxford shirt", "M", ["Not sure", "Too tight"])
  tab.click("Change the size of the Oxford shirt in M")
  expect tab.is_disabled("Size XS")
  tab.click("Size M")
  expect measurements(tab)[1] == "over 100 cm"
  tab.click("Change the size of the Oxford shirt in M")
  tab.click("Size L")
  expect garments(tab) == ["Oxford shirt in XS", "Oxford shirt in L"]
  expect measurements(tab)[1] == "over 106 cm"
}
