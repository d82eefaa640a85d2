# My Size Without a Tape

This page is for someone who is buying clothes online and has no tape measure. You say how your own
clothes fit, and it works out your measurements. It then recommends a size and a length for a new
garment, and shows where that will be snug, loose or uncertain.

The brands and clothes are made up. There's no server, and your answers stay in your browser. The page
is written in Stet, whose support for pages is experimental.

## Start it and get a size

Run this in the project's folder, and open http://127.0.0.1:8080. It needs Node 22.15 or later.

    stet run --watch

Suppose that you own a shirt that's snug in the chest, and chinos that are short in the leg.

1. Press **Add a garment**, pick the **Oxford shirt**, and press **M** in the Regular row.
2. Answer **Right** for the shoulders, **Snug** for the chest, and **Right** for the waist and the sleeves.
   Press **Next** after each answer, and **Done** after the last.
3. Add the **Straight chinos** in **M** in the same way. Answer **Right** for the waist, the hips and the
   thighs, and **Short** for the legs.

The page now shows that your chest is 96–100 cm and your inside leg is 80–84 cm. The **Boiler suit** is
already picked under "Try on something new", where you'll read this:

    Your size is M Tall
    The sleeves will be long.
    It's safe to take the sleeves up by 1.5 cm.
    S and smaller would be too tight in the chest.

The drawing marks the chest "snug or right", the sleeves "long" and the rest "right". Stripes mean that
an area is uncertain. From here you can pick another style from the rail, look at any size and length,
ask for a Close or a Roomy fit, or press any answer to change it. While your list is empty, **See an
example** shows someone else's clothes.

## What's proved, and what's only tested

The brief, SPEC.md, has three rules, and each of them is proved.

**A size that's certain to be too tight anywhere is never recommended.** That's proved for every length
and every choice of fit. It's also proved that you're never told to buy a style and size that you've said
is too tight, in any length. And wherever the recommended size could be tight, it can stretch round some
measurement that agrees with your answers.

**Answers that imply an impossible measurement are shown together, and never averaged away.** It's proved
that an area clashes exactly when its answers' printed ranges share no measurement. There's then no range
and no forecast, and the answers listed in their place are exactly those that contradict another. Each
area is judged alone, so a thigh that comes out larger than the hips isn't a clash, and gets a size.

**Removing a garment gives exactly the result of never having mentioned it.** It's proved that after any
history of answers and removals, removing a garment leaves the same answers, in the same order, as that
history would without the garment. The page works out the rest from those answers, and the compiler checks
that only `state.stet` writes to local or session storage. That the screen and the saved data come out the
same is only tested.

The other rules are given below by subject. Those in a list headed **Proved** are proved, and you can take
the rest as only tested. These limits apply to every proof:

- The proofs are about this model of fit. Its numbers are invented, and haven't been tried on people.
- They cover what the page works out. The sentences, numbers and drawings that show it are only tested,
  apart from when it says "Your size is".
- "Certain" means on every measurement that agrees with your answers, and "might" means on at least one.
  For a range such as "84.5–89.5 cm", that leaves out 84.5 itself.
- "Tight" and "baggy" are about the fit around the body. Sleeves and legs are "short" or "long".

The tests compare the page with `model.tests`, a slow, plain version of the reasoning that has a size chart
of its own. It has the same invented numbers, so it catches a slip but not a bad number.

- Every cut in the catalog is compared with the model, and so is where each feel begins on it.
- The size, the length and every sentence of the advice are compared for generated shoppers and each choice
  of fit. Some of their answers are a little off, so that their ranges touch or clash. The size is also
  compared for runs of bad fits, and for pairs of garments that are right everywhere.
- Page tests read back the clashes, ranges, advice and drawing for generated shoppers.
- Sixteen random sessions of answers, corrections, removals and Undos are each played with and without one
  garment. Once that's removed, the screen and the saved data have to match. Twenty-four more go in and out
  of the example, and check where each Undo goes and what's saved.
- Each kind of message is checked not to cover any step of the dialog, in three sizes of window. In seven
  sizes, blank space is pressed at random, and every answer is reached by scrolling and by the arrow keys.
- Fixed examples check the rest, including the one above, the suggested question, inches, the keyboard,
  older saved data, full storage and what a second tab does.

## The rules, by subject

### Your measurements

Each part of a garment has a measurement, the room that it's meant to leave, and a stretch. It's *right* on
the body that it was made for, *snug* once a body has used half of the room and stretch, and *too tight* on
one that's bigger than the cloth can stretch. It's *loose* or *baggy* on a body that's smaller by a set
margin. An answer runs that backward to a range, and a measurement's range is what all of its answers share.

An answer's range is read as it's printed. "84.5–89.5 cm" takes in both ends, "at most" takes in its end,
and "over" leaves its end out. If an area's answers share more than one measurement, the range is forecast
from just above its lower end. "Over 106 cm" and "99.5–107 cm" are shown together as "106–107 cm". If they
share just one, it's shown as "about 89.5 cm", and the page suggests no more questions about that area,
since no answer could narrow it. Answers that clash appear together at the top of the page, where you can
change one, correct a label or remove a garment.

**Proved:**

- A range holds exactly the measurements that agree with your answers, apart from its lower end.
- You get one measurement exactly when the printed ranges share only that one. A garment whose feel changes
  just there is uncertain between the two feels, and any other has its one feel.
- An area's forecast runs from the tightest to the loosest that your answers allow.
- A smaller size is never looser than a larger one of the same style and length.
- "Too tight" begins within half a centimeter of where the cloth stops stretching.

### Your usual size

A size is ruled out only if it's certain to be too tight around the body. So sleeves and legs never rule
one out, and a size that only might be too tight, or baggy, can be recommended. Your *usual size* is the one
of the rest that scores best by these, each of which settles a tie in those before it:

1. It's likely to be the most comfortable around the body.
2. Its sleeves and legs are the most comfortable in its best length, counting only ranges with both ends.
3. You own it in that style, in any length, and have answered "Right" for every area of that one garment.
4. It's made for the body nearest yours, measured around it.
5. It's the smaller.

A range with one end, such as "over 100 cm", is taken to be near that end. But once some area where the
style could be tight has a range with both ends, "over" only counts toward a larger size, and "at most"
toward a smaller one.

Your ranges *point one way* if, of the areas where the style could be tight, all that are known are "over",
or all are "at most". Those can't settle your size, so a simpler rule takes the place of the one above. Each
of those areas gives the size that it would alone, without sleeves and legs. Your usual size is the largest
of these for "over" and the smallest for "at most", and only that deciding area counts for comfort.

**Proved:**

- You get a size unless answers clash in an area that the style covers, nothing is known of where it could
  be tight, or every size is certain to be too tight. While such a clash lasts, you get none.
- Your usual size has the best score of those that aren't ruled out, or follows the simpler rule if your
  ranges point one way. How the score weighs misfits and settles ties is only tested, apart from what follows.
- If some size and length is certain to be right wherever anything is known of you, your usual one is too.
  The same holds around the body alone. Otherwise it isn't proved that the best score is a good fit.
- If you call a garment right everywhere, your usual size in its style is one that you've said that of,
  unless one of the style's areas has come down to one measurement.
- A "too tight" never lowers your size, and a "baggy" never raises it, whichever fit you've chosen, in two
  cases. In one, your ranges were all "over" before the "too tight", or all "at most" before the "baggy".
  In the other, that area was "not known yet", and another where the style could be tight has a range with
  both ends.

**Limits:**

- Narrowing a range may move your size either way. Giving "over 94 cm" a distant upper end can raise it.
- Outside those two cases, a bad fit can move your size the wrong way. It can do so when your ranges point
  both ways, or when it narrows one to both ends.
- A size that you own and call right everywhere only wins a tie. If another answer leaves you one
  measurement, at the very edge of where it's right, the next size can score better.

### Close and Roomy

Under "How do you like it to fit?" you choose Close, As designed or Roomy. It starts on As designed. One
choice serves every style and the example, and it's remembered as your unit is. With Close or Roomy, the
first note says whether you've moved from your usual size. The length and the rest of the advice are worked
out for the size that's recommended. The choice never changes your answers, your measurements or how any
size and length is forecast to feel.

**Proved:**

- As designed is your usual size, and Roomy is one size up, unless you're a 3XL. Close is one size down,
  unless you're an XS or that size is certain to be too tight. In those cases you keep your usual size.
- The choice changes neither your usual size and length, nor whether you get a size and why not.

**Limit:** Close and Roomy step from your usual size, even where sleeves or legs settled a tie for it. So
with either, an answer about those can move you to a size that's less comfortable around the body.

### Lengths and hems

A style with sleeves or legs to ask about comes in Petite, Regular and Tall, whose sleeves are 3 cm apart
and legs 4 cm. The length is picked after the size, by comfort. Here "over" only ever counts toward a longer
one and "at most" toward a shorter, however little is known around the body. A tie goes to Regular, or else
to Tall. An amount to take up is worked out in millimeters, and then put in your unit.

**Proved:**

- A size is cut the same around the body in every length, and your usual size scores the same there whatever
  you say of sleeves and legs.
- A hem can't be let down, so you're never sent a Petite or a Regular that's certain to be short or too
  short. You get the best-scoring of the lengths that this leaves.
- You get an amount to take up exactly when sleeves or legs are certain to be long or too long, and the style
  isn't knitted. What's left is made for the upper end of your range, or for your one measurement.
- Taking up that amount never leaves them short, on any measurement that agrees with your answers. That
  holds even for 2 mm more, which covers rounding to inches.

### The advice and the drawing

The note that sleeves or legs "could still be too short" is given if they might be and no other note names
them. It follows any note that something "will be short", and doesn't change the headline. The warning that
an area "could be baggy" is only tested.

The drawing and the chart show the length that you choose. That goes back to the recommended one, or to
Regular if there's none, when the style or the recommended size or length changes. Choosing another fit only
moves the drawing and the chart if it changes what's recommended. The chart only marks a row as recommended
in the recommended length. For a style with sleeves or legs to ask about, the drawing's key has the words
for a length too.

**Proved:**

- A size is "the best guess" exactly when it might be too tight, or might be baggy without being certain to
  be baggy somewhere.
- Any other size is "the closest" exactly when it's certain to be baggy, too short or too long somewhere.
- "Your size is" is said only of the rest. So it can be said of sleeves or legs that only might be too short
  or too long, but never of a size that might be too tight or baggy.
- Every area that's certain not to be right gets a warning. If sleeves or legs are certain to be too short or
  too long, it says which.
- For each area that might be too tight, you're told that it "could still be too tight", or that "too little
  is known".
- Sleeves or legs that might be too short are always named. They "will be" short or too short, or "could
  still be too short", or "too little is known" about them.
- An area that "will be" snug, loose, baggy, short, long, too short or too long is certain to be. "Short" may
  turn out too short, and "long" too long.
- In the areas where "M and smaller would be too tight", every one of those sizes is certain to be.

**Limit:** The page isn't made for forced high-contrast colors.

### Your clothes, Undo and the example

A garment is a style, a size and a length, so adding the same one twice edits the first. Yours are listed in
that order, shortest first. A label reads "M Petite", "M Tall", or just "M" for Regular.

An Undo lasts ten seconds, and only puts a garment back in the wardrobe that it came from. It's withdrawn
once that wardrobe lists the style, size and length again, in any tab, whether you add it or correct
another's label. Your own Undo runs on while the example is shown, and pressing it shows your own clothes. An
Undo of one of the example's garments ends when you leave the example. The example is never saved.

**Proved:**

- Your list has just the garments that you've given an answer about.
- Undo brings back all of a garment's answers, just as they were, unless that style, size and length has been
  listed again. Then it changes nothing.
- A garment keeps all of its answers when you correct its label. Neither that nor Undo touches another's.
- If you correct a label, give or remove any other answers and then remove that garment, nothing is left of
  it under either label.

That the buttons act on the right garment and wardrobe is only tested, as are longer mixes of corrections
and Undos.

### The dialog

One press gives or corrects a whole label. The dialog has a row of sizes for each length, with Regular's
first, so that the keyboard reaches those soonest.

A dialog closes if another tab removes its garment or corrects its label, and an answer that's given before
this tab has heard of that is dropped. A dialog on a garment with no answer yet stays open.

A press on blank space changes nothing, and a press only chooses an answer that shows there. In a short
window the answers scroll under the buttons, and in a tiny one the buttons scroll too. No message covers an
open dialog's buttons or answers. Undo is hidden while one is open, though its ten seconds still run. A
notice that a save has failed goes inside the dialog, under its title.

**Limit:** A phone's browser may take a tap that just misses a button, or an answer that shows, as a press
on it.

### What's saved

Saved answers are checked each time that they're read. They're set aside if a question has two, or if one is
about an area that its garment doesn't cover.

**Limits:**

- The browser keeps a copy of saved text that this version couldn't read in full. The page never uses it, and
  removing a garment doesn't erase it.
- A version of the page from before lengths reads every garment as Regular, and would save it so. If two
  lengths of one size answer the same question, it sets the wardrobe aside. One from before Close and Roomy
  forgets that choice when it saves your unit or style.

## The code

    stet prove      # proves the claims
    stet test       # runs the tests, some of them in Chromium
    stet release    # writes the site to site/dist

The code is in `site/src`. The rules are in files that have no vars or views, and each imports only those
before it in this order:

| Files | What they hold |
|-|-|
| `body`, `range`, `fit`, `way`, `outlook` | Areas, ranges, and how one cut feels on a body |
| `catalog`, `wardrobe`, `corrections` | The garments, what's been said of them, Undo and corrected labels |
| `estimate`, `forecast` | Each measurement, how a new garment will feel, and what that rules out |
| `misfit`, `ranking`, `one_way`, `lengths` | The score for comfort, and how sizes and lengths compare by it |
| `preference`, `advice` | The choice of a size and a length |
| `hems`, `next_question` | How much to take up, and what to ask next |
| `units`, `words`, `verdict` | The sentences |

`state.stet` has what the page remembers, `example.stet` has the example's clothes, and `app.stet` and
`views/` draw it all, with `scale.stet` for the tapes.

A claim sits on the function that it's about, or in the same file. Those that compare recommendations, or
follow from several files, are in `promises/`, which the page never runs. That has a file for each subject:
`too_tight`, `close_and_roomy`, `limbs`, `sure_fits` and `bad_fits`. The last states both cases of its rule,
and has a file of lemmas for each. The case in which ranges point one way depends on the catalog's numbers,
so the compiler tries every pair of bad fits, and the proof fails if one of them breaks it.

Tests sit beside what they test, or are named for a subject, as `undo.tests` is. They share the answers in
`helpers.tests`, the generated people in `shoppers.tests`, the presses and readings in `steps.tests`, and the
`Session` in `session.tests`. Keep `model.tests`, the spec functions and the expected sentences in
`verdict.tests` apart from the code that they check, or one slip would change both. So if you change a
number in the code, change it in the model too.

The page uses Stet's look, icons, dialog, toasts, tabs, tooltips and data_table. It leaves combobox, since
twelve garments are easier to pick by their pictures than by typing. It also leaves extra/undo, which
restores a whole earlier value, and so would lose the answers given since a removal. The length to show is
chosen with the look's segmented buttons and not with tabs, since it governs the chart as well as the
drawing's panel. So is the fit, which is a setting like the unit.
