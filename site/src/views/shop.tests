import test_tabs { css, open_tab }
import ../advice { advise }
import ../catalog { Garment, LabelSize }
import ../model { Figure }
import ../shoppers { shopper }
import ../steps { add_garment, advice_for, change_label, choose, open_with, prefer, remove_garment }

with test_tabs

test "with nothing to go on, it says what it needs" {
  expect advice_for(open_tab("/"), "Skinny jeans")
    == ["No size yet", "First say how something you own fits in the waist, hips or thighs."]
}

test "a skirt that pulls at the hips rules out its size, though the waist is right" {
  tab = open_tab("/")
  add_garment(tab, "Pencil skirt", "M", ["Right", "Too tight"])
  expect advice_for(tab, "Pencil skirt") == [
    "The best guess is L",
    "It could still be too tight in the hips.",
    "It will be loose or baggy in the waist.",
    "M and smaller would be too tight in the hips.",
  ]
  expect tab.texts(css(".swing-tag")) == ["L"]
}

test "a size is only called hers when it can't be too tight" {
  tab = open_tab("/")
  add_garment(tab, "Oxford shirt", "M", ["Right", "Snug", "Right", "Long"])
  expect advice_for(tab, "Oxford shirt") == [
    "Your size is M Petite",
    "It will be snug in the chest.",
    "S and smaller would be too tight in the chest.",
  ]
  for_coat = advice_for(tab, "Trench coat")
  expect for_coat[0] == "The best guess is M Petite"
    and for_coat.has("Too little is known about the hips.")
}

test "the size that she owns and says is right everywhere wins a tie, until she's unsure of it" {
  tab = open_tab("/")
  add_garment(tab, "Everyday tee", "L", ["Right", "Right", "Right"])
  add_garment(tab, "Tea dress", "XL", ["Right", "Right", "Right", "Right"])
  expect advice_for(tab, "Everyday tee")
    == ["Your size is L", "S and smaller would be too tight in the chest."]
  prefer(tab, "Roomy")
  expect advice_for(tab, "Everyday tee")[..2]
    == ["Your size is XL", "For a roomy fit, that's one size up from your usual L."]
  prefer(tab, "As designed")
  add_garment(tab, "Everyday tee", "L", ["Not sure"])
  expect advice_for(tab, "Everyday tee")[0] == "Your size is XL"
}

test "a size that must be baggy is only the closest" {
  tab = open_tab("/")
  add_garment(tab, "Slouchy sweater", "XS Tall", ["Baggy", "Baggy", "Short"])
  expect advice_for(tab, "Slouchy sweater") == [
    "The closest is XS Tall",
    "It will be baggy in the shoulders and chest.",
    "The sleeves will be short.",
  ]
}

test "a size whose sleeves must be too short is only the closest" {
  tab = open_tab("/")
  add_garment(tab, "Oxford shirt", "S", ["Right", "Right", "Right", "Too short"])
  expect advice_for(tab, "Oxford shirt") == ["Your size is S Tall", "The sleeves will be short."]
  change_label(tab, "Oxford shirt in S", "S Tall")
  expect advice_for(tab, "Oxford shirt")
    == ["The closest is S Tall", "The sleeves will be too short."]
}

test "sleeves that must be too long make a size the closest, but long ones don't" {
  tab = open_tab("/")
  limit = "XS would be too tight in the chest."
  add_garment(tab, "Oxford shirt", "M Petite", ["Right", "Right", "Right", "Too long"])
  expect advice_for(tab, "Oxford shirt") == [
    "The closest is M Petite",
    "The sleeves will be too long.",
    "It's safe to take the sleeves up by 4.5 cm.",
    limit,
  ]
  add_garment(tab, "Oxford shirt", "M Petite", ["Right", "Right", "Right", "Long"])
  expect advice_for(tab, "Oxford shirt") == [
    "Your size is M Petite",
    "The sleeves will be long.",
    "It's safe to take the sleeves up by 1.5 cm.",
    limit,
  ]
}

test "legs count as sleeves do, and a best guess stays a best guess" {
  tab = open_tab("/")
  (girths, headline) = each(
    (["Right", "Right", "Right"], "The closest is"),
    (["Not sure", "Right", "Right"], "The best guess is"),
    (["Baggy", "Baggy", "Baggy"], "The best guess is"),
  )
  (size, length) = each(("2XL Tall", "Too short"), ("XS Petite", "Too long"))
  add_garment(tab, "Straight chinos", "3XL", girths)
  add_garment(tab, "Wide trousers", size, ["Not sure", "Not sure", "Not sure", length])
  said = advice_for(tab, "Straight chinos")
  expect said[0].starts_with(headline) and said.has("The legs will be {length.lower_ascii()}.")
}

test "the legs of her chinos decide the length of the next pair, in the headline and on the tag" {
  tab = open_tab("/")
  (legs, label) = each(("Short", "M Tall"), ("Long", "M Petite"), ("Not sure", "M"))
  add_garment(tab, "Straight chinos", "M", ["Right", "Right", "Right", legs])
  doubts: List<Text> = if legs == "Not sure" { ["Too little is known about the legs."] } else { [] }
  expect advice_for(tab, "Straight chinos")
    == ["Your size is {label}"] + doubts + ["S and smaller would be too tight in the waist."]
  expect tab.texts(css(".swing-tag")) == [label]
}

test "she's warned of legs that could still be too short, unless she's told that they'll be short" {
  tab = open_tab("/")
  (label, legs, note) = each(
    ("M Petite", "Too short", "The legs could still be too short."),
    ("M Tall", "Short", "The legs will be short."),
  )
  add_garment(tab, "Skinny jeans", label, ["Right", "Right", "Right", legs])
  expect advice_for(tab, "Skinny jeans")
    == ["Your size is M Tall", note, "S and smaller would be too tight in the waist."]
}

test "sleeves and legs that could both be too short share one warning" {
  tab = open_tab("/")
  girths = ["Right", "Right", "Right", "Right", "Right"]
  add_garment(tab, "Boiler suit", "M Petite", girths + ["Too short", "Too short"])
  expect advice_for(tab, "Boiler suit") == [
    "Your size is M Tall",
    "The sleeves and legs could still be too short.",
    "XS would be too tight in the chest, waist and hips.",
  ]
}

test "sleeves that will be short are named before legs that could still be too short" {
  tab = open_tab("/")
  girths = ["Right", "Right", "Right", "Right", "Right"]
  add_garment(tab, "Boiler suit", "M Petite", girths + ["Not sure", "Too short"])
  add_garment(tab, "Oxford shirt", "M Tall", ["Not sure", "Not sure", "Not sure", "Short"])
  expect advice_for(tab, "Boiler suit") == [
    "Your size is M Tall",
    "The sleeves will be short.",
    "The legs could still be too short.",
    "XS would be too tight in the chest, waist and hips.",
  ]
}

// A Regular's sleeves would be sure to be too short, which leaves nothing to ask.
test "the question that it offers is about the recommended length" {
  tab = open_tab("/")
  add_garment(tab, "Oxford shirt", "S", ["Right", "Right", "Right", "Too short"])
  tab.click("Try on the Oxford shirt")
  expect tab.texts(css(".surer h4")) == ["To be surer of the sleeves"]
}

// She could as well be an XS.
test "a size isn't called hers when all that's known is that a larger one is baggy" {
  tab = open_tab("/")
  add_garment(tab, "Pencil skirt", "3XL", ["Baggy", "Baggy"])
  expect advice_for(tab, "Pencil skirt")
    == ["The best guess is XL", "It could be baggy in the waist and hips."]
}

test "a blazer that hangs off her doesn't send her to larger jeans" {
  tab = open_tab("/")
  add_garment(tab, "Trench coat", "M", ["Loose", "Baggy", "Baggy", "Long"])
  if each(false, true) {
    add_garment(tab, "Tailored blazer", "3XL", ["Baggy", "Baggy", "Baggy", "Too long"])
  }

  expect advice_for(tab, "Skinny jeans") == [
    "The best guess is S",
    "It could be baggy in the hips.",
    "Too little is known about the waist, thighs and legs.",
  ]
  for (fit, size) in [("Close", "XS"), ("Roomy", "M")] {
    prefer(tab, fit)
    expect tab.texts(css(".swing-tag")) == [size]
  }
}

test "a blazer that's too tight doesn't send her to smaller trousers, but ranges that point both ways may" {
  tab = open_tab("/")
  add_garment(tab, "Boiler suit", "XL", [
    "Not sure", "Not sure", "Not sure", "Not sure", "Too tight",
  ])
  add_garment(tab, "Tailored blazer", "XS", ["Too tight", "Too tight", "Too tight"])
  expect advice_for(tab, "Wide trousers") == [
    "The best guess is 3XL",
    "It could still be too tight in the thighs.",
    "Too little is known about the waist, hips and legs.",
    "XS would be too tight in the waist and thighs.",
  ]
  remove_garment(tab, "Tailored blazer in XS")
  add_garment(tab, "Tailored blazer", "3XL", ["Not sure", "Not sure", "Baggy"])
  expect advice_for(tab, "Wide trousers")[0] == "The best guess is XL"
}

test "nothing is recommended if every size would pull" {
  tab = open_tab("/")
  add_garment(tab, "Pencil skirt", "3XL", ["Too tight", "Right"])
  expect advice_for(tab, "Pencil skirt") == [
    "This one isn't made in your size",
    "Even the largest would be too tight in the waist. A roomier or stretchier style may fit.",
  ]
  expect tab.texts(css(".swing-tag")) == ["?"]
}

test "a clash holds up the styles that it bears on, and leads to the answers" {
  tab = open_tab("/")
  add_garment(tab, "Pencil skirt", "M", ["Right", "Baggy"])
  add_garment(tab, "Straight chinos", "M", ["Right", "Too tight"])
  expect advice_for(tab, "Oxford shirt")[0] == "The best guess is M"
  expect advice_for(tab, "Tea dress")
    == ["No size until your answers agree", "Your answers about the hips can't all be true."]
  tab.click("Compare those answers")
  expect tab.is_focused(css("#clashes"))
}

test "it offers the question that matters most, until there's no doubt left" {
  tab = open_tab("/")
  tab.click("Try on the Oxford shirt")
  add_garment(tab, "Oxford shirt", "M", ["Right", "Right"])
  expect tab.texts(css(".surer :is(h4, p)"))
    == ["To be surer of the waist", "Say how your Oxford shirt in M fits there."]
  tab.click("Answer that")
  expect tab.is_visible("How is it at the waist?")
  choose(tab, "Not sure")
  tab.click("Close")

  // She isn't asked again what she has said that she doesn't know.
  expect tab.texts(css(".surer h4")) == ["To be surer of the sleeves"]
  tab.click("Answer that")
  choose(tab, "Right")
  tab.click("Done")
  expect tab.texts(css(".surer :is(h4, button)")) == ["To be surer of the waist", "Add another"]
  add_garment(tab, "Straight chinos", "M", ["Right"])
  expect tab.count(css(".surer")) == 0
}

test "it warns of a range that's too wide to help, and of a sleeve that's too short" {
  tab = open_tab("/")
  add_garment(tab, "Oxford shirt", "XS", ["Too tight"])
  add_garment(tab, "Oxford shirt", "3XL Tall", ["Not sure", "Right", "Right", "Too short"])
  expect advice_for(tab, "Oxford shirt") == [
    "The best guess is 3XL Tall",
    "The sleeves will be too short.",
    "Too little is known about the shoulders.",
    "XL and smaller would be too tight in the chest.",
  ]
}

test "any shopper's advice, size tag, crossed-out sizes and drawing agree" (
  seed: u32,
  style: Style,
  preference: Preference,
) {
  set_time_limit(120s)
  owned = shopper(seed, slips: 5)
  figure = Figure(owned.answers)
  tab = open_with(owned)
  prefer(tab, preference.title)

  // advice.tests and verdict.tests compare these two with the model.
  given = advise(owned, style, preference)
  said = verdict(owned, style, given, preference, :centimeters)
  expect advice_for(tab, style.title) == [said.headline] + said.notes

  picked: List<Garment> = if given is :buy(garment, _) { [garment] } else { [] }
  pulling = LabelSize.all.filter(size => not figure.must_pull(Garment { style, size }).is_empty())
  expect tab.texts(css(".swing-tag")) == [picked.first()?.label() else "?"]
  expect tab.texts(css("[role=tab] b")) == picked.map(it => copy it.size.title)
  expect tab.texts(css("[role=tab] s")) == pulling.map(size => copy size.title)

  drawn = picked.first() else Garment { style, size: :m }
  for area in model.areas(style) {
    feels = figure.feels(drawn, area)
    names: List<Text> = if feels.size == 5 { [] } else { feels.map(feel => "{feel.name}") }
    (base, stripes) =
      (css(".mark[data-area={area.name}] .base"), css(".mark[data-area={area.name}] .stripes"))
    expect tab.attribute(base, "data-feel") == names.first()
    if feels.size == 1 {
      expect tab.count(stripes) == 0
    } else {
      expect tab.attribute(stripes, "data-feel") == names.last()
    }
  }
}
