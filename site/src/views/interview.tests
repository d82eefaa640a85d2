import json
import test_tabs { BrowserTab, css, open_tab, wait }
import ../helpers { said, wardrobe_of }
import ../steps {
  add_garment, answers_given, change_label, choose, garments, open_with, remove_garment,
  start_garment, start_relabeling, toast,
}

with test_tabs

test "a garment is asked about one area at a time, and is remembered" {
  tab = open_tab("/")
  start_garment(tab, "Pencil skirt", "L")
  expect tab.is_visible("How is it at the waist?") and tab.is_visible("1 of 2")
  expect tab.is_disabled("Next")
  choose(tab, "Snug")
  tab.click("Next")
  expect tab.is_focused(css("h3", text: "How is it over the hips?"))
  expect tab.is_disabled("Done")
  choose(tab, "Not sure")
  tab.click("Done")
  expect tab.count(css("dialog")) == 0
  tab.reload()
  expect garments(tab) == ["Pencil skirt in L"]
  expect answers_given(tab) == ["Waist snug", "Hips not sure"]
}

test "leaving halfway keeps what was said, and the rest can be answered later" {
  tab = open_tab("/")
  start_garment(tab, "Oxford shirt", "M")
  choose(tab, "Right")
  tab.press("escape")
  expect answers_given(tab) == ["Shoulders right", "Chest?", "Waist?", "Sleeves?"]
  tab.click("Oxford shirt in M: Sleeves?")
  choose(tab, "Too long")
  tab.click("Done")
  expect answers_given(tab) == ["Shoulders right", "Chest?", "Waist?", "Sleeves too long"]
}

test "leaving before the first answer adds nothing" {
  tab = open_tab("/")
  add_garment(tab, "Oxford shirt", "M", [])
  expect garments(tab) == []
}

test "going back shows the answer, and another replaces it" {
  tab = open_tab("/")
  start_garment(tab, "Pencil skirt", "L")
  choose(tab, "Snug")
  tab.click("Next")
  expect not tab.is_checked(css(".choice[data-feel=snug] input"))
  tab.click("Back")
  expect tab.is_checked(css(".choice[data-feel=snug] input"))
  choose(tab, "Baggy")
  tab.click("Close")
  expect answers_given(tab) == ["Waist baggy", "Hips?"]
}

test "adding the same garment twice changes the first" {
  tab = open_tab("/")
  add_garment(tab, "Pencil skirt", "L", ["Snug", "Right"])
  add_garment(tab, "Pencil skirt", "L", ["Loose"])
  expect answers_given(tab) == ["Waist loose", "Hips right"]
}

test "adding the same length twice changes the first, and only that length is marked as added" {
  tab = open_tab("/")
  add_garment(tab, "Straight chinos", "L Tall", ["Snug", "Right"])
  add_garment(tab, "Straight chinos", "L Tall", ["Loose"])
  expect answers_given(tab) == ["Waist loose", "Hips right", "Thighs?", "Legs?"]
  tab.click("Add a garment")
  tab.click("Straight chinos")
  expect tab.attribute(css(".sizes button:has(small)"), "aria-label") == "Size L Tall"
}

test "lengths are offered just for styles with sleeves or legs, even straight after a Tall" {
  tab = open_tab("/")
  add_garment(tab, "Straight chinos", "M Tall", ["Right"])
  add_garment(tab, "Pencil skirt", "M", ["Right"])
  start_relabeling(tab, "Pencil skirt in M")
  expect tab.count(css(".sizes button")) == 7 and tab.count(css("dialog h4")) == 0
  tab.click("Close")
  tab.click("Add a garment")
  for style in Style.all {
    tab.click(style.title)
    (lengths, buttons) = (tab.texts(css("dialog h4")), tab.count(css(".sizes button")))
    if style is :tee | :dress | :skirt {
      expect lengths == [] and buttons == 7
    } else {
      expect lengths == ["Regular", "Petite", "Tall"] and buttons == 21
    }

    tab.click("Back")
  }
}

test "two tabs that answer by turns keep each other's answers" {
  (first, second) = (open_tab("/"), open_tab("/"))
  start_garment(first, "Pencil skirt", "L")
  start_garment(second, "Pencil skirt", "S")
  choose(first, "Loose")
  choose(second, "Snug")
  first.click("Next")
  choose(first, "Right")
  second.click("Close")
  expect answers_given(second) == ["Waist snug", "Hips?", "Waist loose", "Hips right"]
}

test "an open question doesn't bring back a size that another tab has corrected" {
  (first, second) = (open_tab("/"), open_tab("/"))
  start_garment(first, "Pencil skirt", "M")
  choose(first, "Right")
  change_label(second, "Pencil skirt in M", "XL")
  expect first.count(css("dialog")) == 0
  expect garments(first) == ["Pencil skirt in XL"] and garments(second) == garments(first)
}

fn remove_or_relabel(tab: BrowserTab, garment: Str) {
  if each(true, false) { remove_garment(tab, garment) } else { change_label(tab, garment, "XL") }
}

type Opened = by_adding | at_an_answer | at_a_new_question | at_its_label | before_it_was_listed

test "however it was opened, a dialog closes when another tab takes its garment off the list" {
  (first, second) = (open_tab("/"), open_tab("/"))
  opened = each(Opened.all)
  if opened is :by_adding | :before_it_was_listed { start_garment(first, "Pencil skirt", "M") }
  if opened != :by_adding { add_garment(second, "Pencil skirt", "M", ["Right"]) }
  match opened {
    :by_adding => choose(first, "Right")
    :at_an_answer => first.click("Pencil skirt in M: Waist right")
    :at_a_new_question => first.click("Pencil skirt in M: Hips?")
    :at_its_label => start_relabeling(first, "Pencil skirt in M")
    :before_it_was_listed => {}
  }

  expect first.is_visible("Your Pencil skirt in M")
  first.hide()
  remove_or_relabel(second, "Pencil skirt in M")
  first.show()
  expect first.count(css("dialog")) == 0
  expect not garments(first).has("Pencil skirt in M") and garments(second) == garments(first)

  // She can still add it afresh.
  add_garment(first, "Pencil skirt", "M", ["Snug"])
  expect garments(second).has("Pencil skirt in M")
}

test "a dialog stays open, answered or not, when another tab changes a different garment" {
  (first, second) = (open_tab("/"), open_tab("/"))
  add_garment(second, "Pencil skirt", "L", ["Not sure"])
  start_garment(first, "Pencil skirt", "M")
  if each(true, false) { choose(first, "Right") }
  remove_or_relabel(second, "Pencil skirt in L")
  choose(first, "Snug")
  expect second.is_visible("Pencil skirt in M: Waist snug")
}

test "a dialog closes when another tab corrects its length, but not when it removes another length" {
  (first, second) = (open_tab("/"), open_tab("/"))
  add_garment(second, "Straight chinos", "M", ["Right"])
  start_garment(first, "Straight chinos", "M Tall")
  choose(first, "Right")
  remove_garment(second, "Straight chinos in M")
  expect first.is_visible("Your Straight chinos in M Tall") and second.is_visible("Undo")
  wait(1s)
  change_label(second, "Straight chinos in M Tall", "M")
  expect first.count(css("dialog")) == 0 and not second.is_visible("Undo")
  expect garments(first) == ["Straight chinos in M"]
}

test "no answer lists a garment again if another tab has only just corrected its size" {
  chinos = said(:chinos, :m, :waist, :too_tight)
  tab = open_with(wardrobe_of([chinos, said(:skirt, :s, :waist, :right)]))
  corrected = json.encode(wardrobe_of([chinos, said(:skirt, :xl, :waist, :right)]))
  is_in_dialog = each(true, false)
  if is_in_dialog { tab.click("Pencil skirt in S: Waist right") }
  tab.store(:local, "wardrobe", corrected, is_heard: false)
  if is_in_dialog { choose(tab, "Snug") } else { tab.click("Pencil skirt in S, waist: snug") }
  expect garments(tab) == ["Straight chinos in M", "Pencil skirt in XL"]
  expect tab.stored(:local, "wardrobe") == corrected and tab.count(css("dialog")) == 0
}

const any_message = ":is({toast}, [role=alert], [role=tooltip])"

fn expect_uncovered(tab: BrowserTab) {
  if tab.count(css(any_message)) == 0 { return }
  controls = tab.bounding_boxes(css("dialog :is(.choice, button):not({any_message} *)"))
  for message in tab.bounding_boxes(css(any_message)) {
    expect controls.filter(control => control.overlaps(message)) == []
  }
}

test "on a phone, Undo doesn't cover the next garment's question" {
  set_time_limit(120s)
  tab = open_tab("/")
  tab.resize(360, 640)
  add_garment(tab, "Pencil skirt", "M", ["Right"])
  remove_garment(tab, "Pencil skirt in M")
  start_garment(tab, "Oxford shirt", "M")
  choose(tab, "Right")
  expect_uncovered(tab)
  tab.click("Close")
  tab.click("Undo")
  expect garments(tab) == ["Oxford shirt in M", "Pencil skirt in M"]
}

test "a phone shows every label without scrolling, and the keyboard reaches Regular's first" {
  set_time_limit(120s)
  tab = open_tab("/")
  tab.resize(360, 640)
  tab.click("Add a garment")
  tab.click("Trench coat")
  boxes = tab.bounding_boxes(css(".sizes button"))
  expect boxes.size == 21 and not tab.overflows_horizontally(css("dialog"))
  expect boxes.all(box => box.width >= 36.0 and box.y + box.height <= 600.0)
  (presses, label) = each((3, "M"), (17, "M Tall"))
  for _ in 0..presses { tab.press("tab") }
  tab.press("enter")
  expect tab.is_visible("Your Trench coat in {label}")
}

type Message = undos | agreement | failed_save

test "no message covers a button or an answer, at any step of the dialog in any window" {
  set_time_limit(120s)
  tab = open_with(wardrobe_of(LabelSize.all[..4].map(size => said(:skirt, size, :waist, :right))))
  (width, height) = each((360, 640), (640, 360), (1024, 640))
  tab.resize(width, height)
  match each(Message.all) {
    :undos => {
      for size in ["XS", "S", "L"] {
        remove_garment(tab, "Pencil skirt in {size}")
        wait(1s)
      }

      expect tab.count("Undo") == 3
    }
    :agreement => {
      for size in ["XS", "S", "L"] {
        tab.click("Pencil skirt in {size}, waist: not sure")
        wait(1s)
      }

      expect tab.is_visible("Your answers about the waist agree now.")
    }
    :failed_save => {
      tab.set_storage_full(true)
      start_garment(tab, "Everyday tee", "M")
      choose(tab, "Right")

      // This one can't wait until the dialog closes.
      expect tab.has_text(css("[role=alert]"), "couldn't be saved")
      expect_uncovered(tab)
      tab.press("escape")
      expect tab.has_text(css("[role=alert]"), "couldn't be saved")
    }
  }

  start_relabeling(tab, "Pencil skirt in M")
  expect_uncovered(tab)
  tab.click("Close")
  for target in [
    "Add a garment",
    "Oxford shirt",
    "Size M",
    css(".choice strong", text: "Right"),
    "Next",
  ] {
    tab.click(target)
    expect_uncovered(tab)
  }
}
