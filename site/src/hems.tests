import test_tabs { open_tab }
import ./steps { add_garment, advice_for, change_label, measurements, remove_garment }

with test_tabs

const limit = "S and smaller would be too tight in the waist."

test "the legs are taken up to the upper end of her range, or to her one measurement" {
  tab = open_tab("/")
  add_garment(tab, "Straight chinos", "M Petite", ["Right", "Right", "Right", "Too long"])
  expect advice_for(tab, "Straight chinos") == [
    "The closest is M Petite",
    "The legs will be too long.",
    "It's safe to take the legs up by 6 cm.",
    limit,
  ]
  tab.click("inches")
  expect tab.is_visible("It's safe to take the legs up by 2.4 in.")
  tab.click("centimeters")

  add_garment(tab, "Skinny jeans", "XL Petite", ["Not sure", "Not sure", "Not sure", "Long"])
  expect measurements(tab)[6] == "about 68 cm"
  expect tab.is_visible("It's safe to take the legs up by 6 cm.")

  remove_garment(tab, "Skinny jeans in XL Petite")
  change_label(tab, "Straight chinos in M Petite", "M")
  expect advice_for(tab, "Straight chinos") == [
    "Your size is M Petite",
    "The legs will be long.",
    "It's safe to take the legs up by 2 cm.",
    limit,
  ]
}

test "a suit is bought for her long legs, and its sleeves are taken up" {
  tab = open_tab("/")
  add_garment(tab, "Boiler suit", "M", [
    "Right", "Right", "Right", "Right", "Right", "Long", "Short",
  ])
  expect advice_for(tab, "Boiler suit")[..3] == [
    "The closest is M Tall",
    "The sleeves will be too long.",
    "It's safe to take the sleeves up by 4.5 cm.",
  ]
}

test "the amounts follow both warnings, sleeves first, and come before any doubts" {
  tab = open_tab("/")
  thighs = each("Right", "Not sure")
  add_garment(tab, "Boiler suit", "M Petite", [
    "Right",
    "Right",
    "Right",
    "Right",
    thighs,
    "Long",
    "Too long",
  ])
  said = advice_for(tab, "Boiler suit")
  expect said[1..5] == [
    "The legs will be too long.",
    "The sleeves will be long.",
    "It's safe to take the sleeves up by 1.5 cm.",
    "It's safe to take the legs up by 6 cm.",
  ]
  if thighs == "Right" {
    expect said[0] == "The closest is M Petite"
  } else {
    expect said[5] == "Too little is known about the thighs."
  }
}

test "knitted sleeves aren't taken up" {
  tab = open_tab("/")
  style = each("Slouchy sweater", "Rib turtleneck")
  around: List<Str> = List.filled(if style == "Slouchy sweater" { 2 } else { 3 }, "Right")
  add_garment(tab, style, "M Petite", around + ["Long"])
  said = advice_for(tab, style)
  expect said[..2] == ["Your size is M Petite", "The sleeves will be long."]
  expect not said.any(sentence => sentence.contains("safe to take"))
}
