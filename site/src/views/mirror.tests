import test_tabs { BrowserTab, css, open_tab }
import ../steps { add_garment, show_size }
import ./shapes

with test_tabs

fn labels(tab: BrowserTab) -> List<Text> {
  (parts, feels) = (tab.texts(css(".mark .part")), tab.texts(css(".mark .feel")))
  List.filled_by(parts.size, i => "{parts[i]} {feels[i]}")
}

// The color of an area's band, and then of its stripes if it has any.
fn colors(tab: BrowserTab, area: Str) -> List<Text> {
  layers = ["base", "stripes"].map(layer => css(".mark[data-area={area}] .{layer}"))
  layers
    .filter(layer => tab.count(layer) > 0)
    .map(layer => tab.attribute(layer, "data-feel") else "gray")
}

fn description(tab: BrowserTab) -> Text { tab.attribute(css(".fit"), "aria-label") else "" }

test "with no answers, every area is uncertain and no size is picked out" {
  tab = open_tab("/")
  expect tab.texts(css(".mark .feel")) == List.filled(7, "can't tell")
  expect colors(tab, "chest") == ["gray", "gray"]
  expect tab.count(css("[role=tab] :is(b, s)")) == 0
}

test "the drawing marks what's snug, loose and uncertain in each size" {
  tab = open_tab("/")

  // That's shoulders of 37.5 to 40.5 cm, a chest of 96 to 100, and a waist of 68.5 to 73.5.
  add_garment(tab, "Oxford shirt", "M", ["Right", "Snug", "Loose"])
  tab.click("Try on the Oxford shirt")
  expect labels(tab) == ["Shoulders right", "Chest snug", "Waist loose", "Sleeves can't tell"]
  expect colors(tab, "chest") == ["snug"] and colors(tab, "waist") == ["loose"]
  expect tab.texts(css("[role=tab] s")) == ["XS", "S"] and tab.texts(css("[role=tab] b")) == ["M"]
  expect tab.attribute(css(".mark[data-area=chest] .sign path"), "d") == shapes.sign(:snug)
  expect tab.texts(css(".mark[data-area=arm] .sign")) == ["?"]

  show_size(tab, :s)
  expect labels(tab)
    == ["Shoulders snug or right", "Chest too tight", "Waist right", "Sleeves can't tell"]
  expect colors(tab, "shoulders") == ["snug", "right"] and colors(tab, "chest") == ["too_tight"]
}

test "the drawing goes back to the recommended size when that or the garment changes" {
  tab = open_tab("/")
  tab.click("Try on the Pencil skirt")
  show_size(tab, :xs)
  add_garment(tab, "Pencil skirt", "XL", ["Right", "Right"])
  expect description(tab) == "Pencil skirt in XL: waist right, hips right"
  show_size(tab, :xs)
  expect description(tab) == "Pencil skirt in XS: waist too tight, hips too tight"
  tab.click("Try on the Wide trousers")
  expect description(tab).starts_with("Wide trousers in XL:")
}

test "the key has the words for a length just if the style is asked about sleeves or legs" {
  tab = open_tab("/")
  for style in Style.all {
    tab.click("Try on the {style.title}")
    expect tab.texts(css(".legend li")).join(", ")
      == if style is :tee | :dress | :skirt {
        "too tight, snug, right, loose, baggy, uncertain"
      } else {
        "too tight / too short, snug / short, right, loose / long, baggy / too long, uncertain"
      }
  }
}

test "an area whose answers clash gets no forecast" {
  tab = open_tab("/")
  add_garment(tab, "Pencil skirt", "M", ["Right", "Baggy"])
  add_garment(tab, "Straight chinos", "M", ["Right", "Too tight"])
  tab.click("Try on the Pencil skirt")
  expect labels(tab) == ["Waist right", "Hips disputed"]
  expect colors(tab, "hips") == ["gray", "gray"]
}
