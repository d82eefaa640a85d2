import test_tabs { open_tab }
import ./helpers { said, wardrobe_of }
import ./steps {
  add_garment, answers_given, expect_alike, garments, measurements, open_with, remove_garment,
}

with test_tabs

test "removing her only garment leaves nothing saved" {
  tab = open_tab("/")
  add_garment(tab, "Pencil skirt", "M", ["Right"])
  remove_garment(tab, "Pencil skirt in M")
  expect_alike(tab, open_tab("/", browser: "other"))
}

test "removing what looks like her only garment keeps one that another tab has just added" {
  (skirt, jeans) = (said(:skirt, :m, :waist, :right), said(:jeans, :l, :hips, :snug))
  tab = open_with(wardrobe_of([skirt]))
  tab.store(:local, "wardrobe", json.encode(wardrobe_of([skirt, jeans])), is_heard: false)
  remove_garment(tab, "Pencil skirt in M")
  tab.reload()
  expect garments(tab) == ["Skinny jeans in L"]
}

test "a new garment takes all of its answers when the browser has no room to save" {
  tab = open_tab("/")
  tab.set_storage_full(true)
  add_garment(tab, "Pencil skirt", "M", ["Right", "Snug"])
  expect answers_given(tab) == ["Waist right", "Hips snug"]
}

// This is what the page wrote before it had lengths.
const saved_without_lengths = `{"answers":[`
  + `{"garment":{"style":"chinos","size":"m"},"area":"waist","feel":"right"},`
  + `{"garment":{"style":"chinos","size":"m"},"area":"hips","feel":"right"},`
  + `{"garment":{"style":"chinos","size":"m"},"area":"thigh","feel":"right"},`
  + `{"garment":{"style":"chinos","size":"m"},"area":"leg","feel":"snug"},`
  + `{"garment":{"style":"skirt","size":"m"},"area":"waist","feel":"right"}]}`

test "a wardrobe that was saved without lengths opens with every answer, as Regular" {
  tab = open_tab("/")
  tab.store(:local, "wardrobe", saved_without_lengths)
  tab.reload()
  expect garments(tab) == ["Straight chinos in M", "Pencil skirt in M"]
  expect answers_given(tab)
    == ["Waist right", "Hips right", "Thighs right", "Legs short", "Waist right", "Hips?"]
  expect measurements(tab)[2..]
    == ["75.5–77.5 cm", "97.5–103 cm", "55–59.5 cm", "not known yet", "80–84 cm"]
  tab.click("Try on the Straight chinos")
  expect tab.is_visible("Your size is M Tall")

  // No copy of the old text is kept, where a removed garment would linger.
  remove_garment(tab, "Straight chinos in M")
  other = open_with(wardrobe_of([said(:skirt, :m, :waist, :right)]), browser: "other")
  other.click("Try on the Straight chinos")
  expect_alike(tab, other)
}
