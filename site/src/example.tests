import test_tabs { css, open_tab }
import ./steps { advice_for, garments, measurements, remove_garment }

with test_tabs

test "the example can be played with, and none of it ends up among her own clothes" {
  tab = open_tab("/")
  tab.click("See an example")
  expect measurements(tab) == [
    "39–40.5 cm", "95.5–101.5 cm", "77–79.5 cm", "103.5–113 cm", "63.5–66 cm", "56.5–58.5 cm",
    "76–80 cm",
  ]
  remove_garment(tab, "Oxford shirt in S")
  expect garments(tab) == ["Tailored blazer in L", "Skinny jeans in XL"] and tab.is_visible("Undo")
  tab.click("Use my own clothes")
  tab.click("Close")
  expect garments(tab) == [] and not tab.is_visible("Undo")
  expect tab.stored(:local, "wardrobe") is none
}

test "the example gets a size and a way to be surer, but can't be added to" {
  tab = open_tab("/")
  tab.click("See an example")
  expect advice_for(tab, "Boiler suit") == [
    "Your size is L",
    "It will be snug in the thighs.",
    "It will be loose in the waist.",
    "The sleeves will be long.",
    "It's safe to take the sleeves up by 1.5 cm.",
    "M and smaller would be too tight in the thighs.",
  ]
  expect tab.texts(css(".surer :is(h4, p)")) == [
    "To be surer of the hips",
    "Add something else that covers the hips. A close cut with little stretch tells the most.",
  ]
  expect not tab.is_visible("Add another")
}
