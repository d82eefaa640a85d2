import test_tabs { css, open_tab }
import ../steps {
  add_garment, change_label, expect_alike, garments, measurements, remove_garment, start_relabeling,
}

with test_tabs

test "removing a garment leaves the page and its storage as if it had never been mentioned" {
  without = open_tab("/", browser: "other")
  add_garment(without, "Oxford shirt", "M", ["Right", "Right", "Right"])
  add_garment(without, "Pencil skirt", "M", ["Right", "Snug"])

  // The blazer narrows the shoulders, and clashes at the chest.
  tab = open_tab("/")
  add_garment(tab, "Oxford shirt", "M", ["Right", "Right", "Right"])
  add_garment(tab, "Tailored blazer", "L", ["Right", "Too tight", "Loose", "Long"])
  add_garment(tab, "Pencil skirt", "M", ["Right", "Snug"])
  expect tab.screen() != without.screen()
  remove_garment(tab, "Tailored blazer in L")
  expect_alike(tab, without)
  expect tab.stored(:local, "wardrobe") is not none
}

test "a double click removes one garment" {
  tab = open_tab("/")
  add_garment(tab, "Pencil skirt", "S", ["Not sure"])
  add_garment(tab, "Pencil skirt", "M", ["Not sure"])
  tab.double_click(css(".owned:first-child [data-tip=Remove]"))
  expect garments(tab) == ["Pencil skirt in M"]
}

test "a misread label can be corrected, but not to a size that she has also described" {
  tab = open_tab("/")
  add_garment(tab, "Oxford shirt", "XS", ["Not sure"])
  add_garment(tab, "Oxford shirt", "M", ["Not sure", "Too tight"])
  start_relabeling(tab, "Oxford shirt in M")
  expect tab.is_disabled("Size XS")
  tab.click("Size M")
  expect measurements(tab)[1] == "over 100 cm"
  change_label(tab, "Oxford shirt in M", "L")
  expect garments(tab) == ["Oxford shirt in XS", "Oxford shirt in L"]
  expect measurements(tab)[1] == "over 106 cm"
}

test "a size, a length or both are corrected with one press" {
  tab = open_tab("/")
  add_garment(tab, "Straight chinos", "M Tall", ["Right", "Not sure", "Not sure", "Right"])
  start_relabeling(tab, "Straight chinos in M Tall")
  expect tab.attribute(css(".sizes .primary"), "aria-label") == "Size M Tall"
  (label, waist, leg) = each(
    ("L Tall", "79.5–83.5 cm", "81–85 cm"),
    ("M", "73.5–77.5 cm", "76–80 cm"),
    ("L Petite", "79.5–83.5 cm", "73–77 cm"),
  )
  tab.click("Size {label}")
  tab.reload()
  expect garments(tab) == ["Straight chinos in {label}"]
  expect measurements(tab)[2] == waist and measurements(tab)[6] == leg
}

test "each length of one size is a garment of its own, to list, clash, correct and bring back" {
  tab = open_tab("/")
  for label in ["M Tall", "M Petite"] {
    add_garment(tab, "Straight chinos", label, ["Not sure", "Not sure", "Not sure", "Right"])
  }

  (petite, tall) = ("Straight chinos in M Petite", "Straight chinos in M Tall")
  clash = css(".clash :is(h4, strong)")
  expect garments(tab) == [petite, tall]
  expect tab.texts(clash) == [petite, "72–76 cm", tall, "80–84 cm"]
  start_relabeling(tab, tall)
  expect tab.is_disabled("Size M Petite") and not tab.is_disabled("Size M")
  tab.click("Close")
  remove_garment(tab, tall)
  add_garment(tab, "Straight chinos", "M", ["Right"])
  tab.click("Undo")
  expect garments(tab) == [petite, "Straight chinos in M", tall]
  expect tab.texts(clash) == [petite, "72–76 cm", tall, "80–84 cm"]
}

test "saved answers that make no sense are set aside, and she's told" {
  tab = open_tab("/")
  add_garment(tab, "Pencil skirt", "M", ["Right", "Snug"])
  saved = tab.stored(:local, "wardrobe") else ""
  tab.store(:local, "wardrobe", saved.replace("hips", each("arm", "waist", "tail")))
  tab.reload()
  expect tab.is_visible("The answers that were saved here couldn't be read.")
  add_garment(tab, "Pencil skirt", "S", ["Right"])
  expect garments(tab) == ["Pencil skirt in S"] and tab.count(css(".alert")) == 0
}
