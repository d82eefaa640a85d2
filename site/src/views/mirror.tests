import test_tabs { BrowserTab, css, open_tab }
import ../steps { add_garment, change_label, choose, drawing, show_length, show_size }
import ./shapes

with test_tabs

fn labels(tab: BrowserTab) -> List<Text> {
  (parts, feels) = (tab.texts(css(".mark .part")), tab.texts(css(".mark .feel")))
  List.filled_by(parts.size, i => "{parts[i]} {feels[i]}")
}

// The color of an area's band, and then of its stripes if it has any.
fn colors(tab: BrowserTab, area: Str) -> List<Text> {
  layers = ["base", "stripes"].map(layer => css(".mark[data-area={area}] .{layer}"))
  layers
    .filter(layer => tab.count(layer) > 0)
    .map(layer => tab.attribute(layer, "data-feel") else "gray")
}

test "with no answers, every area is uncertain and no size is picked out" {
  tab = open_tab("/")
  expect tab.texts(css(".mark .feel")) == List.filled(7, "can't tell")
  expect colors(tab, "chest") == ["gray", "gray"]
  expect tab.count(css("[role=tab] :is(b, s)")) == 0
}

test "the drawing marks what's snug, loose and uncertain in each size" {
  tab = open_tab("/")

  // That's shoulders of 37.5 to 40.5 cm, a chest of 96 to 100, and a waist of 68.5 to 73.5.
  add_garment(tab, "Oxford shirt", "M", ["Right", "Snug", "Loose"])
  tab.click("Try on the Oxford shirt")
  expect labels(tab) == ["Shoulders right", "Chest snug", "Waist loose", "Sleeves can't tell"]
  expect colors(tab, "chest") == ["snug"] and colors(tab, "waist") == ["loose"]
  expect tab.texts(css("[role=tab] s")) == ["XS", "S"] and tab.texts(css("[role=tab] b")) == ["M"]
  expect tab.attribute(css(".mark[data-area=chest] .sign path"), "d") == shapes.sign(:snug)
  expect tab.texts(css(".mark[data-area=arm] .sign")) == ["?"]

  show_size(tab, :s)
  expect labels(tab)
    == ["Shoulders snug or right", "Chest too tight", "Waist right", "Sleeves can't tell"]
  expect colors(tab, "shoulders") == ["snug", "right"] and colors(tab, "chest") == ["too_tight"]
}

test "the drawing goes back to the recommended size when that or the garment changes" {
  tab = open_tab("/")
  tab.click("Try on the Pencil skirt")
  show_size(tab, :xs)
  add_garment(tab, "Pencil skirt", "XL", ["Right", "Right"])
  expect drawing(tab) == "Pencil skirt in XL: waist right, hips right"
  show_size(tab, :xs)
  expect drawing(tab) == "Pencil skirt in XS: waist too tight, hips too tight"
  tab.click("Try on the Wide trousers")
  expect drawing(tab).starts_with("Wide trousers in XL:")
}

// The length that's chosen, and then the one that's marked as recommended, if there is one.
fn lengths(tab: BrowserTab) -> List<Text> {
  chosen = tab.texts(css(".mirror [aria-pressed=true]")).map(text => "{text.cut(',').0.trim()}")
  chosen + tab.texts(css(".mirror .segmented b"))
}

fn open_with_short_chinos() -> BrowserTab {
  tab = open_tab("/")
  add_garment(tab, "Straight chinos", "M", ["Right", "Right", "Right", "Short"])
  tab.click("Try on the Straight chinos")
  tab.click("Compare every size")
  tab
}

test "the drawing and the chart show the chosen length, and a size that pulls does so in each" {
  tab = open_with_short_chinos()
  expect lengths(tab) == ["Tall", "Tall"]
  (length, suffix, feel, measure) = each(
    (Length.tall, " Tall", "right", "82 cm"),
    (Length.regular, "", "short", "78 cm"),
    (Length.petite, " Petite", "too short", "74 cm"),
  )
  if length != :tall { show_length(tab, length) }
  expect lengths(tab) == [length.title, "Tall"]
  expect drawing(tab)
    == "Straight chinos in M{suffix}: waist right, hips right, thighs right, legs {feel}"
  expect tab.texts(css(".chart td:last-child small"))[2] == measure
  expect tab.texts(css(".chart td:last-child .tag"))[2] == feel
  expect tab.texts(css("[role=tab] s")) == ["XS", "S"] and tab.texts(css("[role=tab] b")) == ["M"]
  expect tab.texts(css(".chart s")) == ["XS{suffix}", "S{suffix}"]
  expect tab.texts(css(".chart b")).join("") == if length == :tall { "M Tall" } else { "" }
  expect tab.is_visible("Your size is M Tall")
}

test "choosing a length keeps the size on show, and choosing a size keeps the length" {
  tab = open_tab("/")
  expect lengths(tab) == ["Regular"]
  show_size(tab, :xl)
  show_length(tab, :petite)
  expect drawing(tab).starts_with("Boiler suit in XL Petite:")
  show_size(tab, :s)
  expect drawing(tab).starts_with("Boiler suit in S Petite:")

  // Neither style has a recommendation.
  tab.click("Try on the Trench coat")
  expect lengths(tab) == ["Regular"]
}

test "the length goes back when the recommendation changes, in either tab, and not before" {
  tab = open_with_short_chinos()
  acting = if each(true, false) { tab } else { open_tab("/") }
  show_length(tab, :petite)
  add_garment(acting, "Everyday tee", "M", ["Right"])
  expect lengths(tab) == ["Petite", "Tall"]
  acting.click("Straight chinos in M: Legs short")
  choose(acting, "Right")
  expect lengths(tab) == ["Regular", "Regular"]

  // Her choice doesn't return with the recommendation that it was made under.
  choose(acting, "Short")
  acting.click("Done")
  expect lengths(tab) == ["Tall", "Tall"]

  show_length(tab, :petite)
  change_label(acting, "Straight chinos in M", "L")
  expect lengths(tab) == ["Tall", "Tall"] and tab.is_visible(css(".chart b", text: "L Tall"))
}

test "a style with one length has no choice, even straight after she has chosen another" {
  tab = open_with_short_chinos()
  show_length(tab, each(Length.tall, Length.petite))
  tab.click("Try on the {each("Pencil skirt", "Tea dress", "Everyday tee")}")
  tab.click("Compare every size")
  expect lengths(tab) == [] and tab.count(css(".chart b")) == 1 and tab.is_visible(css(".fit"))
  expect not Length.all.any(length => tab.has_text(css(".shop"), length.title))
  tab.click("Try on the Straight chinos")
  expect lengths(tab) == ["Tall", "Tall"]
}

test "on a phone, a length and a size can be chosen by keyboard" {
  set_time_limit(120s)
  tab = open_with_short_chinos()
  tab.resize(360, 640)
  tab.focus("Roomy")
  for key in ["tab", "enter"] { tab.press(key) }
  expect lengths(tab) == ["Petite", "Tall"] and tab.is_focused("Petite")
  expect not tab.overflows_horizontally(css("html"))
  for key in ["tab", "space", "tab", "tab", "right"] { tab.press(key) }
  expect drawing(tab).starts_with("Straight chinos in L:")
}

test "the key has the words for a length just if the style is asked about sleeves or legs" {
  tab = open_tab("/")
  for style in Style.all {
    tab.click("Try on the {style.title}")
    expect tab.texts(css(".legend li")).join(", ")
      == if style is :tee | :dress | :skirt {
        "too tight, snug, right, loose, baggy, uncertain"
      } else {
        "too tight / too short, snug / short, right, loose / long, baggy / too long, uncertain"
      }
  }
}

test "an area whose answers clash gets no forecast" {
  tab = open_tab("/")
  add_garment(tab, "Pencil skirt", "M", ["Right", "Baggy"])
  add_garment(tab, "Straight chinos", "M", ["Right", "Too tight"])
  tab.click("Try on the Pencil skirt")
  expect labels(tab) == ["Waist right", "Hips disputed"]
  expect colors(tab, "hips") == ["gray", "gray"]
}
