// What a press does in the dialog, by where it lands, in windows of many sizes.
import random
import test_tabs { BoundingBox, BrowserTab, css, open_blank_tab, open_tab, wait }
import ../steps { advice_for, all_stored, answers_given, choose, start_garment }
import ../words

with test_tabs

// A touch screen gets taller buttons.
table Screen     | width: Int | height: Int | is_touched: Bool {
  sideways_phone | 640        | 360         | true
  small_phone    | 320        | 568         | true
  phone          | 360        | 560         | true
  laptop         | 1024       | 700         | false
  zoomed_laptop  | 911        | 438         | false
  magnified      | 320        | 225         | false
  slit           | 320        | 80          | false
}

fn open_on(screen: Screen) -> BrowserTab {
  tab = open_blank_tab()
  if screen.is_touched { tab.add_touch_screen() }
  tab.visit("/")
  tab.resize(screen.width, screen.height)
  tab
}

// Presses whatever is at this point of the window, without scrolling to it.
fn press_in_dialog(tab: BrowserTab, x: F64, y: F64) {
  dialog = tab.bounding_box(css("dialog"))
  tab.point_at(css("dialog"), x - dialog.x, y - dialog.y)
  tab.pointer_down()
  tab.pointer_up()
}

fn has(box: BoundingBox, x: F64, y: F64, margin: F64) -> Bool {
  box.x - margin <= x <= box.x + box.width + margin
    and box.y - margin <= y <= box.y + box.height + margin
}

// The heights between which answers show. None does from the row of buttons downward.
fn in_sight(tab: BrowserTab) -> (F64, F64) {
  dialog = tab.bounding_box(css("dialog"))
  (dialog.y, min(dialog.y + dialog.height, tab.bounding_box(css(".bottom")).y))
}

fn scroll(tab: BrowserTab, pixels: F64) {
  tab.scroll_by(css("dialog"), 0.0, pixels)
  wait(1s)
}

// Presses the dialog at random, apart from on its buttons and the answers that show.
fn expect_blanks_do_nothing(tab: BrowserTab, edit rng: random.Rng) {
  dialog = tab.bounding_box(css("dialog"))
  buttons = tab.bounding_boxes(css("dialog button"))
  has_answers = tab.count(css(".choice")) > 0
  answers: List<BoundingBox> = if has_answers { tab.bounding_boxes(css(".choice")) } else { [] }
  lowest = if has_answers { in_sight(tab).1 } else { 0.0 }
  before = (tab.screen(), all_stored(tab))

  // Half of the presses go near the bottom. All keep clear of the round corners and the scroll bar.
  for i in 0..10 {
    reach = if i % 2 == 0 { 64.0 } else { dialog.height - 8.0 }
    x = dialog.x + 16.0 + rng.float() * (dialog.width - 36.0)
    y = dialog.y + dialog.height - 4.0 - rng.float() * reach
    if buttons.any(box => has(box, x, y, 1.0)) { continue }
    if y < lowest + 1.0 and answers.any(box => has(box, x, y, 1.0)) { continue }
    press_in_dialog(tab, x, y)
    expect (tab.screen(), all_stored(tab)) == before
  }
}

test "a press on blank space changes nothing, at any step of the dialog in any window" {
  set_time_limit(120s)
  screen = each(Screen.all)
  var rng = random.new(Int(screen))
  tab = open_on(screen)
  for target in ["Add a garment", "Boiler suit", "Size M", css(".choice strong", text: "Snug")] {
    tab.click(target)
    expect_blanks_do_nothing(tab, edit rng)
  }

  tab.click("Next")
  for _ in 0..2 {
    expect_blanks_do_nothing(tab, edit rng)
    scroll(tab, F64(20 + rng.below(60)))
  }
}

test "a press that just misses Next leaves her answer alone" {
  set_time_limit(120s)
  tab = open_tab("/")
  (width, height) = each((640, 360), (320, 568), (911, 438))
  tab.resize(width, height)
  start_garment(tab, "Pencil skirt", "M")
  choose(tab, "Too tight")
  next = tab.bounding_box("Next")
  press_in_dialog(tab, next.x + next.width / 2.0, next.y + next.height + 2.0)
  expect tab.is_checked(css(".choice[data-feel=too_tight] input"))
  tab.click("Next")
  choose(tab, "Right")
  tab.click("Done")
  expect answers_given(tab) == ["Waist too tight", "Hips right"]
  tab.reload()
  expect answers_given(tab) == ["Waist too tight", "Hips right"]
  advice = advice_for(tab, "Pencil skirt")
  expect advice.first() == "The best guess is L"
  expect advice.last() == "M and smaller would be too tight in the waist."
}

// A finger is wider than a pointer, and the browser looks all around it for something to press.
test "a finger beside or under the buttons never chooses an answer" {
  set_time_limit(120s)
  tab = open_on(each(Screen.all.filter(screen => screen.is_touched)))
  start_garment(tab, "Boiler suit", "M")
  choose(tab, "Too tight")
  (dialog, before) = (tab.bounding_box(css("dialog")), all_stored(tab))
  for x in [dialog.width / 2.0, dialog.width - 50.0] {
    for above_the_edge in [4.0, 22.0, 45.0, 68.0] {
      tab.finger_down(css("dialog"), x, dialog.height - above_the_edge)
      tab.finger_up()
      wait(1s)
      expect all_stored(tab) == before
    }
  }
}

test "every answer can be scrolled into sight and pressed there, in any window" {
  set_time_limit(120s)
  tab = open_on(each(Screen.all))
  start_garment(tab, "Pencil skirt", "M")
  for i, feel in words.choices {
    answer = css(".choice:nth-of-type({i + 1}) strong")
    scroll(tab, tab.bounding_box(answer).y - in_sight(tab).0 - 8.0)
    (box, (top, bottom)) = (tab.bounding_box(answer), in_sight(tab))
    expect top <= box.y and box.y + box.height <= bottom
    press_in_dialog(tab, box.x + box.width / 2.0, box.y + box.height / 2.0)
    expect answers_given(tab)[0] == "Waist {words.answer(:waist, feel)}"
  }

  tab.click("Next")
  expect tab.is_visible("2 of 2")
}

test "an answer that's chosen with the arrow keys is in sight, in any window" {
  set_time_limit(120s)
  tab = open_on(each(Screen.all))
  start_garment(tab, "Pencil skirt", "M")
  tab.press("tab")
  for key in ["down", "up"] {
    for _ in words.choices {
      tab.press(key)
      (box, (top, bottom)) = (tab.bounding_box(css(".choice :checked")), in_sight(tab))
      expect top <= box.y and box.y + box.height <= bottom
    }
  }
}
