// A tab, beside plain lists of what it should hold, for the tests that play random sessions.
import json
import test_tabs { BrowserTab, css }
import ./catalog { Garment }
import ./example { example_wardrobe }
import ./helpers { wardrobe_of }
import ./steps {
  answers_given, change_label, choose, garments, messages, open_with, press_undo, remove_garment,
  start_garment,
}
import ./wardrobe { Answer, Wardrobe }
import ./words

// An Undo that's on offer.
pub data Offer { garment: Garment, answers: List<Answer>, is_hers: Bool }

// `example` is none unless that's shown, and the newest of the offers comes first.
pub type Session {
  pub readonly tab: BrowserTab,
  hers: List<Answer>,
  example: List<Answer>? = none,
  pub readonly offers: List<Offer> = [],
}

pub fn Session.new(hers: [Answer], browser: Str = "tab") -> Session {
  Session { tab: open_with(wardrobe_of(hers), browser: browser), hers }
}

fn Session.shown(self) -> List<Answer> { @example else @hers }

pub fn Session.listed(self) -> List<Garment> {
  Set.of(@shown().map(it => it.garment)).keys().sorted_by(it => it.place())
}

// A new garment can only be given its first answer.
pub fn Session.answer(edit self, answer: Answer) {
  (garment, area) = (answer.garment, answer.area)
  if @listed().has(garment) {
    @tab.click(css("[aria-label^='{garment.title()}: {area.title}']"))
  } else {
    start_garment(@tab, garment.style.title, garment.label())
  }

  choose(@tab, words.capitalized(words.answer(area, answer.feel)))
  @tab.click("Close")
  if @shown().has(answer) { return }
  @take_out(it => (it.garment, it.area) == (garment, area))
  @put_in([answer], is_hers: @example is none)
}

pub fn Session.relabel(edit self, garment: Garment, corrected: Garment) {
  change_label(@tab, garment.title(), corrected.label())
  moved = @take_out(it => it.garment == garment).map(it => Answer { ..it, garment: corrected })
  @put_in(moved, is_hers: @example is none)
}

pub fn Session.remove(edit self, garment: Garment) {
  remove_garment(@tab, garment.title())
  answers = @take_out(it => it.garment == garment)
  @offers.insert(0, Offer { garment, answers, is_hers: @example is none })
}

// `at` is its place among the offers.
pub fn Session.undo(edit self, at: Int) {
  press_undo(@tab, at)
  offer = @offers.remove(at)
  @put_in(offer.answers, is_hers: offer.is_hers)
  if offer.is_hers { @leave_the_example() }
}

// Goes out of the example, or into it if she has no clothes of her own.
pub fn Session.switch(edit self) {
  if @example is not none {
    @tab.click("Use my own clothes")
    @tab.click("Close")
    @leave_the_example()
  } else if @hers.is_empty() {
    @tab.click("See an example")
    @example = example_wardrobe().answers
  }
}

pub fn Session.add_in_another_tab(edit self, answer: Answer) {
  if @hers.has(answer) { return }
  @put_in([answer], is_hers: true)
  @tab.store(:local, "wardrobe", json.encode(wardrobe_of(@hers)))
}

fn Session.leave_the_example(edit self) {
  @example = none
  @offers.retain(it => it.is_hers)
}

fn Session.take_out(edit self, is_meant: fn(Answer) -> Bool) -> ignorable List<Answer> {
  (taken, kept) = (@shown().filter(is_meant), @shown().filter(it => not is_meant(it)))
  if @example is none { @hers = kept } else { @example = kept }
  taken
}

// There's no Undo for a garment that its wardrobe has listed again.
fn Session.put_in(edit self, answers: [Answer], is_hers: Bool) {
  if is_hers {
    @hers.extend(answers)
  } else {
    @example = (@example else panic("only an example that's shown can change")) + answers
  }

  @offers.retain(
    offer => offer.is_hers != is_hers or answers.all(it => it.garment != offer.garment)
  )
}

pub fn Session.expect_as_listed(self) {
  stored = @tab.stored(:local, "wardrobe")
  expect (stored is none) == @hers.is_empty() and @tab.stored_keys(:local).size <= 1
  if stored is some(text) {
    expect text == json.encode(wardrobe_of(@hers))
    expect json.try_decode<Wardrobe>(text)?.answers == @hers
  }

  expect @tab.is_visible("Use my own clothes") == (@example is not none)
  expect garments(@tab) == @listed().map(it => it.title())
  expect answers_given(@tab).count(it => not it.ends_with("?")) == @shown().size
  expect messages(@tab) == @offers.map(it => "Removed the {it.garment.title()}. Undo ×")
}
