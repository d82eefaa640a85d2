// Undo on the page: what it brings back, when it's withdrawn, and which wardrobe it goes to.
import json
import random
import test_tabs { open_tab, wait }
import ./helpers { said, wardrobe_of }
import ./session { Session }
import ./steps {
  add_garment, all_stored, answers_given, change_label, garments, messages, open_with, press_undo,
  remove_garment,
}

with test_tabs

test "Undo saves her only garment again" {
  tab = open_tab("/")
  add_garment(tab, "Pencil skirt", "M", ["Right"])
  before = all_stored(tab)
  remove_garment(tab, "Pencil skirt in M")
  tab.click("Undo")
  expect all_stored(tab) == before and before.size == 1
}

test "Undo works when the browser has no room to save" {
  tab = open_with(wardrobe_of([said(:skirt, :m, :waist, :right)]))
  tab.set_storage_full(true)
  remove_garment(tab, "Pencil skirt in M")
  expect garments(tab) == []
  tab.click("Undo")
  wait(1m)
  expect answers_given(tab) == ["Waist right", "Hips?"]
}

test "Undo brings back an answer that another tab had only just given" {
  (waist, hips) = (said(:skirt, :m, :waist, :right), said(:skirt, :m, :hips, :snug))
  tab = open_with(wardrobe_of([waist]))
  tab.store(:local, "wardrobe", json.encode(wardrobe_of([waist, hips])), is_heard: false)
  remove_garment(tab, "Pencil skirt in M")
  tab.click("Undo")
  expect answers_given(tab) == ["Waist right", "Hips snug"]
}

test "Undo is on offer until she adds the garment again and gives an answer" {
  tab = open_tab("/")
  add_garment(tab, "Pencil skirt", "M", ["Right", "Snug"])
  remove_garment(tab, "Pencil skirt in M")
  expect garments(tab) == []
  add_garment(tab, "Pencil skirt", "M", [])
  expect tab.is_visible("Undo")
  add_garment(tab, "Pencil skirt", "M", ["Loose"])
  expect answers_given(tab) == ["Waist loose", "Hips?"]
  expect not tab.is_visible("Undo")
}

test "if she removes a garment twice, no Undo brings back her older answers in place of the newer" {
  tab = open_tab("/")
  add_garment(tab, "Pencil skirt", "M", ["Right", "Right"])
  remove_garment(tab, "Pencil skirt in M")
  add_garment(tab, "Pencil skirt", "M", ["Too tight"])
  remove_garment(tab, "Pencil skirt in M")
  is_oldest_first = each(true, false)
  while not messages(tab).is_empty() {
    press_undo(tab, if is_oldest_first { messages(tab).size - 1 } else { 0 })
  }

  expect answers_given(tab) == ["Waist too tight", "Hips?"]
}

test "correcting another garment to a removed one's size withdraws its Undo" {
  tab = open_tab("/")
  add_garment(tab, "Pencil skirt", "M", ["Too tight", "Snug"])
  add_garment(tab, "Pencil skirt", "L", ["Right"])
  remove_garment(tab, "Pencil skirt in M")
  expect tab.is_visible("Undo")
  change_label(tab, "Pencil skirt in L", "M")
  expect not tab.is_visible("Undo")
  expect garments(tab) == ["Pencil skirt in M"] and answers_given(tab) == ["Waist right", "Hips?"]
}

test "listing a garment again, either way and in either tab, withdraws its Undo and no other" {
  given = [
    said(:skirt, :m, :waist, :too_tight), said(:skirt, :m, :hips, :snug),
    said(:skirt, :l, :waist, :right), said(:tee, :m, :chest, :right),
  ]
  tab = open_with(wardrobe_of(given))
  acting = if each(true, false) { tab } else { open_tab("/") }
  remove_garment(tab, "Pencil skirt in M")
  wait(1s)
  remove_garment(tab, "Everyday tee in M")
  expect tab.count("Undo") == 2
  if each(true, false) {
    add_garment(acting, "Pencil skirt", "M", ["Right"])
  } else {
    change_label(acting, "Pencil skirt in L", "M")
  }

  expect messages(tab) == ["Removed the Everyday tee in M. Undo ×"]

  // It doesn't come back when the size is free again.
  change_label(acting, "Pencil skirt in M", "XL")
  expect messages(tab) == ["Removed the Everyday tee in M. Undo ×"]
}

test "Undo changes nothing if another tab has only just listed the garment again" {
  tab = open_tab("/")
  add_garment(tab, "Pencil skirt", "M", ["Too tight", "Snug"])
  remove_garment(tab, "Pencil skirt in M")
  newer = json.encode(wardrobe_of([said(:skirt, :m, :waist, :right)]))
  tab.store(:local, "wardrobe", newer, is_heard: false)
  tab.click("Undo")
  expect answers_given(tab) == ["Waist right", "Hips?"] and tab.stored(:local, "wardrobe") == newer
}

test "Undo and correcting a size work in the example, and save nothing" {
  tab = open_tab("/")
  tab.click("See an example")
  given = answers_given(tab)
  remove_garment(tab, "Oxford shirt in S")
  tab.click("Undo")
  change_label(tab, "Oxford shirt in S", "M")
  expect garments(tab)[0] == "Oxford shirt in M" and answers_given(tab) == given
  expect all_stored(tab).is_empty()
}

test "her Undo outlasts a look at the example, though that has the same shirt" {
  tab = open_tab("/")
  add_garment(tab, "Oxford shirt", "S", ["Right", "Too tight"])
  remove_garment(tab, "Oxford shirt in S")
  tab.click("See an example")
  expect garments(tab).has("Oxford shirt in S") and tab.is_visible("Undo")
  tab.click("Undo")
  for _ in 0..2 {
    expect garments(tab) == ["Oxford shirt in S"] and tab.is_visible("Add a garment")
    expect answers_given(tab) == ["Shoulders right", "Chest too tight", "Waist?", "Sleeves?"]
    tab.reload()
  }
}

test "two Undos that read alike each go to their own wardrobe" {
  tab = open_tab("/")
  add_garment(tab, "Oxford shirt", "S", ["Right"])
  remove_garment(tab, "Oxford shirt in S")
  tab.click("See an example")
  remove_garment(tab, "Oxford shirt in S")
  expect tab.count("Undo") == 2
  press_undo(tab, 0)
  expect tab.is_visible("Use my own clothes") and all_stored(tab).is_empty()
  expect garments(tab)[0] == "Oxford shirt in S" and answers_given(tab)[0] == "Shoulders snug"
  tab.click("Undo")
  expect not tab.is_visible("Use my own clothes") and garments(tab) == ["Oxford shirt in S"]
  expect answers_given(tab) == ["Shoulders right", "Chest?", "Waist?", "Sleeves?"]
}

test "her Undo lasts its ten seconds, and no longer, while the example is shown" {
  tab = open_with(wardrobe_of([said(:skirt, :m, :waist, :right)]))
  remove_garment(tab, "Pencil skirt in M")
  wait(4s)
  tab.click("See an example")
  wait(5s)
  expect tab.is_visible("Undo")
  wait(2s)
  expect not tab.is_visible("Undo") and tab.is_visible("Use my own clothes")
}

// The example has a shirt with this label too, with other answers.
const her_answers = [said(:oxford, :s, :shoulders, :right), said(:skirt, :m, :waist, :snug)]

test "in any session, an Undo goes to the wardrobe that it came from, and only hers is saved" {
  set_time_limit(120s)
  var rng = random.new(each(0..24))
  var session = Session(her_answers)
  for _ in 0..16 {
    listed = session.listed()
    match rng.below(10) {
      0..=3 if not listed.is_empty() => session.remove(listed[rng.below(listed.size)])
      4..=5 if not session.offers.is_empty() => session.undo(rng.below(session.offers.size))
      6 => session.add_in_another_tab(her_answers[rng.below(her_answers.size)])
      else => session.switch()
    }

    session.expect_as_listed()
  }
}
