// The things that a shopper does on the page, for the page tests to share.
import json
import test_tabs { BrowserTab, css, open_blank_tab, wait }
import ./catalog { LabelSize, Length }
import ./wardrobe { Wardrobe }

// Opens the page as she'd find it if she had given these answers on an earlier visit.
pub fn open_with(owned: Wardrobe, browser: Str = "tab") -> BrowserTab {
  tab = open_blank_tab(browser: browser)
  if not owned.answers.is_empty() { tab.store(:local, "wardrobe", json.encode(owned)) }
  tab.visit("/")
  tab
}

pub fn choose(tab: BrowserTab, answer: Str) { tab.click(css(".choice strong", text: answer)) }

pub fn start_garment(tab: BrowserTab, style: Str, size: Str) {
  tab.click("Add a garment")
  tab.click(style)
  tab.click("Size {size}")
}

// Answers the question that's open and those that follow it, and stays on the last.
pub fn give_answers(tab: BrowserTab, answers: [Str]) {
  for i, answer in answers {
    if i > 0 { tab.click("Next") }
    choose(tab, answer)
  }
}

// Gives the garment's first few answers, and closes the dialog.
pub fn add_garment(tab: BrowserTab, style: Str, size: Str, answers: [Str]) {
  start_garment(tab, style, size)
  give_answers(tab, answers)
  tab.click("Close")
}

// `garment` is its title, such as "Pencil skirt in M". These press the buttons in her list, since a
// clash has the same ones.
pub fn remove_garment(tab: BrowserTab, garment: Str) { press_in_list(tab, "Remove the {garment}") }

pub fn start_relabeling(tab: BrowserTab, garment: Str) {
  press_in_list(tab, "Change the size of the {garment}")
}

pub fn change_label(tab: BrowserTab, garment: Str, label: Str) {
  start_relabeling(tab, garment)
  tab.click("Size {label}")
}

fn press_in_list(tab: BrowserTab, button: Str) { tab.click(css(".owned [aria-label='{button}']")) }

pub const toast = "[data-kind]"

// The newest comes first.
pub fn messages(tab: BrowserTab) -> List<Text> { tab.texts(css(toast)) }

// `at` is its place among the messages.
pub fn press_undo(tab: BrowserTab, at: Int) {
  tab.click(css("{toast}:nth-child({at + 1}) button", text: "Undo"))
}

// The headline, and then the notes.
pub fn advice_shown(tab: BrowserTab) -> List<Text> { tab.texts(css(".verdict strong, .verdict p")) }

pub fn advice_for(tab: BrowserTab, style: Str) -> List<Text> {
  tab.click("Try on the {style}")
  advice_shown(tab)
}

// The drawing, as it's described to someone who can't see it.
pub fn drawing(tab: BrowserTab) -> Text { tab.attribute(css(".fit"), "aria-label") else "" }

pub fn prefer(tab: BrowserTab, fit: Str) { tab.click(css(".preference button", text: fit)) }

pub fn show_size(tab: BrowserTab, size: LabelSize) {
  tab.click(css("[role=tab]:nth-child({Int(size) + 1})"))
}

pub fn show_length(tab: BrowserTab, length: Length) {
  tab.click(css(".mirror .segmented button:nth-child({Int(length) + 1})"))
}

pub fn garments(tab: BrowserTab) -> List<Text> { tab.texts(css(".owned h3")) }

pub fn answers_given(tab: BrowserTab) -> List<Text> { tab.texts(css(".owned .tag")) }

// In order: shoulders, chest, waist, hips, thigh, arm and inside leg.
pub fn measurements(tab: BrowserTab) -> List<Text> { tab.texts(css("main .measurement strong")) }

// Everything that the page has saved, under any key.
pub fn all_stored(tab: BrowserTab) -> List<(Text, Text?)> {
  tab.stored_keys(:local).map(key => (copy key, tab.stored(:local, key)))
}

pub fn expect_alike(tab: BrowserTab, other: BrowserTab) {
  // The toasts have to go, and so does the tooltip of any button that's under the pointer.
  tab.hover(css("h1"))
  other.hover(css("h1"))
  wait(2m)
  expect tab.screen() == other.screen()
  expect all_stored(tab) == all_stored(other)
}
