// Sessions that go in and out of the example, with Undos on offer from both wardrobes.
import json
import random
import test_tabs { BrowserTab, css, open_tab }
import ./helpers { said, wardrobe_of }
import ./steps { advice_for, garments, messages, open_with, press_undo, remove_garment }

with test_tabs

// The example has a shirt with this label too, with other answers.
const her_answers = [said(:oxford, :s, :shoulders, :right), said(:skirt, :m, :waist, :snug)]

data Offer { answers: List<Answer>, is_hers: Bool }

// A tab, beside plain lists of what it should have saved, the example, and the Undos, newest first.
type Session {
  tab: BrowserTab,
  hers: List<Answer>,
  example: List<Answer>? = none,
  offers: List<Offer> = [],
}

fn Session.shown(self) -> Wardrobe { wardrobe_of(@example else @hers) }

fn Session.remove(edit self, garment: Garment) {
  remove_garment(@tab, garment.title())
  @offers.insert(0, Offer { answers: @shown().answers_about(garment), is_hers: @example is none })
  if edit @example is some(example) {
    example.retain(it => it.garment != garment)
  } else {
    @hers.retain(it => it.garment != garment)
  }
}

fn Session.undo(edit self, at: Int) {
  press_undo(@tab, at)
  offer = @offers.remove(at)
  if offer.is_hers {
    @hers.extend(offer.answers)
    @leave_the_example()
  } else {
    @example = (@example else panic("its Undo ends with it")) + offer.answers
  }
}

fn Session.leave_the_example(edit self) {
  @example = none
  @offers.retain(it => it.is_hers)
}

fn Session.switch(edit self) {
  if @example is not none {
    @tab.click("Use my own clothes")
    @tab.click("Close")
    @leave_the_example()
  } else if @hers.is_empty() {
    @tab.click("See an example")
    @example = example_wardrobe().answers
  }
}

fn Session.add_in_another_tab(edit self, answer: Answer) {
  if @hers.has(answer) { return }
  @hers.push(answer)
  @tab.store(:local, "wardrobe", json.encode(wardrobe_of(@hers)))
  @offers.retain(it => not it.is_hers or it.answers[0].garment != answer.garment)
}

fn Session.expect_as_listed(self) {
  saved: Text? = if @hers.is_empty() { none } else { json.encode(wardrobe_of(@hers)) }
  expect @tab.stored(:local, "wardrobe") == saved and @tab.stored_keys(:local).size <= 1
  expect @tab.is_visible("Use my own clothes") == (@example is not none)
  expect garments(@tab) == @shown().garments().map(it => it.title())
  expect @tab.count(css(".owned .tag:not(.unasked)")) == @shown().answers.size
  expect messages(@tab) == @offers.map(it => "Removed the {it.answers[0].garment.title()}. Undo ×")
}

test "in any session, an Undo goes to the wardrobe that it came from, and only hers is saved" {
  set_time_limit(120s)
  var rng = random.new(each(0..24))
  var session = Session { tab: open_with(wardrobe_of(her_answers)), hers: her_answers }
  for _ in 0..16 {
    listed = session.shown().garments()
    match rng.below(10) {
      0..=3 if not listed.is_empty() => session.remove(listed[rng.below(listed.size)])
      4..=5 if not session.offers.is_empty() => session.undo(rng.below(session.offers.size))
      6 => session.add_in_another_tab(her_answers[rng.below(her_answers.size)])
      else => session.switch()
    }

    session.expect_as_listed()
  }
}

test "the example gets a size and a way to be surer, but can't be added to" {
  tab = open_tab("/")
  tab.click("See an example")
  expect advice_for(tab, "Boiler suit") == [
    "Your size is L",
    "It will be snug in the thighs.",
    "It will be loose in the waist.",
    "The sleeves will be long.",
    "It's safe to take the sleeves up by 1.5 cm.",
    "M and smaller would be too tight in the thighs.",
  ]
  expect tab.texts(css(".surer :is(h4, p)")) == [
    "To be surer of the hips",
    "Add something else that covers the hips. A close cut with little stretch tells the most.",
  ]
  expect not tab.is_visible("Add another")
}
