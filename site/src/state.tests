import test_tabs { open_tab, wait }
import ./helpers { said, wardrobe_of }
import ./steps {
  add_garment, all_stored, answers_given, change_label, expect_alike, garments, measurements,
  messages, open_with, press_undo, remove_garment,
}

with test_tabs

test "removing her only garment leaves nothing saved" {
  tab = open_tab("/")
  add_garment(tab, "Pencil skirt", "M", ["Right"])
  remove_garment(tab, "Pencil skirt in M")
  expect_alike(tab, open_tab("/", browser: "other"))
}

test "Undo saves her only garment again" {
  tab = open_tab("/")
  add_garment(tab, "Pencil skirt", "M", ["Right"])
  before = all_stored(tab)
  remove_garment(tab, "Pencil skirt in M")
  tab.click("Undo")
  expect all_stored(tab) == before and before.size == 1
}

test "if she removes a garment twice, no Undo brings back her older answers in place of the newer" {
  tab = open_tab("/")
  add_garment(tab, "Pencil skirt", "M", ["Right", "Right"])
  remove_garment(tab, "Pencil skirt in M")
  add_garment(tab, "Pencil skirt", "M", ["Too tight"])
  remove_garment(tab, "Pencil skirt in M")
  is_oldest_first = each(true, false)
  while not messages(tab).is_empty() {
    press_undo(tab, if is_oldest_first { messages(tab).size - 1 } else { 0 })
  }

  expect answers_given(tab) == ["Waist too tight", "Hips?"]
}

test "removing what looks like her only garment keeps one that another tab has just added" {
  (skirt, jeans) = (said(:skirt, :m, :waist, :right), said(:jeans, :l, :hips, :snug))
  tab = open_with(wardrobe_of([skirt]))
  tab.store(:local, "wardrobe", json.encode(wardrobe_of([skirt, jeans])), is_heard: false)
  remove_garment(tab, "Pencil skirt in M")
  tab.reload()
  expect garments(tab) == ["Skinny jeans in L"]
}

test "Undo brings back an answer that another tab had only just given" {
  (waist, hips) = (said(:skirt, :m, :waist, :right), said(:skirt, :m, :hips, :snug))
  tab = open_with(wardrobe_of([waist]))
  tab.store(:local, "wardrobe", json.encode(wardrobe_of([waist, hips])), is_heard: false)
  remove_garment(tab, "Pencil skirt in M")
  tab.click("Undo")
  expect answers_given(tab) == ["Waist right", "Hips snug"]
}

test "Undo and correcting a size work in the example, and save nothing" {
  tab = open_tab("/")
  tab.click("See an example")
  given = answers_given(tab)
  remove_garment(tab, "Oxford shirt in S")
  tab.click("Undo")
  change_label(tab, "Oxford shirt in S", "M")
  expect garments(tab)[0] == "Oxford shirt in M" and answers_given(tab) == given
  expect all_stored(tab).is_empty()
}

test "her Undo outlasts a look at the example, though that has the same shirt" {
  tab = open_tab("/")
  add_garment(tab, "Oxford shirt", "S", ["Right", "Too tight"])
  remove_garment(tab, "Oxford shirt in S")
  tab.click("See an example")
  expect garments(tab).has("Oxford shirt in S") and tab.is_visible("Undo")
  tab.click("Undo")
  for _ in 0..2 {
    expect garments(tab) == ["Oxford shirt in S"] and tab.is_visible("Add a garment")
    expect answers_given(tab) == ["Shoulders right", "Chest too tight", "Waist?", "Sleeves?"]
    tab.reload()
  }
}

test "two Undos that read alike each go to their own wardrobe" {
  tab = open_tab("/")
  add_garment(tab, "Oxford shirt", "S", ["Right"])
  remove_garment(tab, "Oxford shirt in S")
  tab.click("See an example")
  remove_garment(tab, "Oxford shirt in S")
  expect tab.count("Undo") == 2
  press_undo(tab, 0)
  expect tab.is_visible("Use my own clothes") and all_stored(tab).is_empty()
  expect garments(tab)[0] == "Oxford shirt in S" and answers_given(tab)[0] == "Shoulders snug"
  tab.click("Undo")
  expect not tab.is_visible("Use my own clothes") and garments(tab) == ["Oxford shirt in S"]
  expect answers_given(tab) == ["Shoulders right", "Chest?", "Waist?", "Sleeves?"]
}

test "her Undo lasts its ten seconds, and no longer, while the example is shown" {
  tab = open_with(wardrobe_of([said(:skirt, :m, :waist, :right)]))
  remove_garment(tab, "Pencil skirt in M")
  wait(4s)
  tab.click("See an example")
  wait(5s)
  expect tab.is_visible("Undo")
  wait(2s)
  expect not tab.is_visible("Undo") and tab.is_visible("Use my own clothes")
}

test "Undo works when the browser has no room to save" {
  tab = open_with(wardrobe_of([said(:skirt, :m, :waist, :right)]))
  tab.set_storage_full(true)
  remove_garment(tab, "Pencil skirt in M")
  expect garments(tab) == []
  tab.click("Undo")
  wait(1m)
  expect answers_given(tab) == ["Waist right", "Hips?"]
}

test "a new garment takes all of its answers when the browser has no room to save" {
  tab = open_tab("/")
  tab.set_storage_full(true)
  add_garment(tab, "Pencil skirt", "M", ["Right", "Snug"])
  expect answers_given(tab) == ["Waist right", "Hips snug"]
}

test "correcting another garment to a removed one's size withdraws its Undo" {
  tab = open_tab("/")
  add_garment(tab, "Pencil skirt", "M", ["Too tight", "Snug"])
  add_garment(tab, "Pencil skirt", "L", ["Right"])
  remove_garment(tab, "Pencil skirt in M")
  expect tab.is_visible("Undo")
  change_label(tab, "Pencil skirt in L", "M")
  expect not tab.is_visible("Undo")
  expect garments(tab) == ["Pencil skirt in M"] and answers_given(tab) == ["Waist right", "Hips?"]
}

test "listing a garment again, either way and in either tab, withdraws its Undo and no other" {
  given = [
    said(:skirt, :m, :waist, :too_tight), said(:skirt, :m, :hips, :snug),
    said(:skirt, :l, :waist, :right), said(:tee, :m, :chest, :right),
  ]
  tab = open_with(wardrobe_of(given))
  acting = if each(true, false) { tab } else { open_tab("/") }
  remove_garment(tab, "Pencil skirt in M")
  wait(1s)
  remove_garment(tab, "Everyday tee in M")
  expect tab.count("Undo") == 2
  if each(true, false) {
    add_garment(acting, "Pencil skirt", "M", ["Right"])
  } else {
    change_label(acting, "Pencil skirt in L", "M")
  }

  expect messages(tab) == ["Removed the Everyday tee in M. Undo ×"]

  // It doesn't come back when the size is free again.
  change_label(acting, "Pencil skirt in M", "XL")
  expect messages(tab) == ["Removed the Everyday tee in M. Undo ×"]
}

test "Undo changes nothing if another tab has only just listed the garment again" {
  tab = open_tab("/")
  add_garment(tab, "Pencil skirt", "M", ["Too tight", "Snug"])
  remove_garment(tab, "Pencil skirt in M")
  newer = json.encode(wardrobe_of([said(:skirt, :m, :waist, :right)]))
  tab.store(:local, "wardrobe", newer, is_heard: false)
  tab.click("Undo")
  expect answers_given(tab) == ["Waist right", "Hips?"] and tab.stored(:local, "wardrobe") == newer
}

// This is what the page wrote before it had lengths.
const saved_without_lengths = `{"answers":[`
  + `{"garment":{"style":"chinos","size":"m"},"area":"waist","feel":"right"},`
  + `{"garment":{"style":"chinos","size":"m"},"area":"hips","feel":"right"},`
  + `{"garment":{"style":"chinos","size":"m"},"area":"thigh","feel":"right"},`
  + `{"garment":{"style":"chinos","size":"m"},"area":"leg","feel":"snug"},`
  + `{"garment":{"style":"skirt","size":"m"},"area":"waist","feel":"right"}]}`

test "a wardrobe that was saved without lengths opens with every answer, as Regular" {
  tab = open_tab("/")
  tab.store(:local, "wardrobe", saved_without_lengths)
  tab.reload()
  expect garments(tab) == ["Straight chinos in M", "Pencil skirt in M"]
  expect answers_given(tab)
    == ["Waist right", "Hips right", "Thighs right", "Legs short", "Waist right", "Hips?"]
  expect measurements(tab)[2..]
    == ["75.5–77.5 cm", "97.5–103 cm", "55–59.5 cm", "not known yet", "80–84 cm"]
  tab.click("Try on the Straight chinos")
  expect tab.is_visible("Your size is M Tall")

  // No copy of the old text is kept, where a removed garment would linger.
  remove_garment(tab, "Straight chinos in M")
  other = open_with(wardrobe_of([said(:skirt, :m, :waist, :right)]), browser: "other")
  other.click("Try on the Straight chinos")
  expect_alike(tab, other)
}
