# Reviews

## 2027-01-08, at 1f88324

One bug, and seven things for the owner to decide. SPEC.md's three rules held in everything that I tried.

### What I tried

All of it was on the built page, in Chromium.

- 385 generated wardrobes, in every style and choice of fit, against a model written for this review:
  ruled-out sizes, refusals, Close and Roomy, lengths, hems, the drawing and the chart. None differed.
- A search for answers that move the size the wrong way. Each case below was then tried on the page.
- Double clicks, double taps at 360 by 640, the keyboard, seven Undos at once, and Undo behind a dialog.
- Two tabs, a frozen tab, the Back button, full storage, saved text cut short, and a wardrobe that was
  saved by the page from before lengths. Removing a garment from that one left no trace of it.
- All 210 garments, agreeing and clashing. The page opened within 3 s, and no press took over 1.2 s.

### Bug: a garment that fits badly can move the size four sizes the wrong way

Start with no garments and "As designed", and try on the Skinny jeans.

1. Add the Trench coat in M: shoulders loose, chest baggy, hips baggy, sleeves long. The page says
   "The best guess is S".
2. Add the Tailored blazer in 3XL: shoulders, chest and waist baggy, sleeves too long.

**The right answer** is still about S, and no larger. These are the true answers of the body that a
standard S is made for. Learning that a 3XL hangs off her is no reason to size up, and the dialog asks
for such garments: "One that fits badly is useful too."

**The page says** "The best guess is 2XL" and "It will be baggy in the hips." That's 112 cm of stretch
denim for hips that it shows as "at most 94.5 cm". Close gives XL, "one size down from your usual 2XL".

It happens downward too. Try on the Wide trousers, and add the Boiler suit in XL with the thighs too
tight and the rest "Not sure". The best guess is 3XL. Add the Tailored blazer in XS, too tight in the
shoulders, chest and waist, and it drops to M, which the drawing marks "too tight or snug" in the thighs.

No claim is broken, since the proof about a bad fit leaves these cases out, and README.md gives the
rule that's followed. I count it because no owner would want the answer.

### For the owner to decide

These follow the rules as they're written, but could hurt a shopper.

1. **Should a bad fit in an area that's already been answered move the size the wrong way?** With the
   Tea dress in 3XL (shoulders loose, the rest baggy), the Everyday tee's best guess is XL. Adding the
   Tea dress in XS, too tight everywhere, *lowers* it to M, which "could still be too tight in the chest".
2. **Should "Your size is" warn of legs or sleeves that may well be too short?** Skinny jeans in
   M Petite, right but with the legs too short, give "Your size is M Tall" and no note about the legs.
   Her inside leg is "over 78 cm", and only the drawing and the chart say "too short to right".
3. **Should sleeves be able to cost comfort with Close?** With the Oxford shirt in M snug in the chest,
   Close gives the Slouchy sweater in S, right in the chest. Saying that the Trench coat in S has the
   right sleeves makes it XS, with "It will be snug in the chest."
4. **Should a thigh that's larger than the hips be shown for correction?** Skinny jeans in XS with baggy
   hips, and Wide trousers in 3XL with too tight thighs, give hips "at most 74.5 cm" and a thigh "over
   86 cm". Nothing is flagged, and the Pencil skirt's best guess is XS.
5. **Should "See an example" end an Undo?** Remove your only garment, and that button appears. Pressing
   it withdraws the Undo at once, and the answers can't be brought back. README.md doesn't say so.
6. **Should a second garment with the same label replace the first's answers?** Add the Oxford shirt in
   M with the chest too tight, and then another with the chest baggy. The first answer is lost, and no
   clash is shown. The size's button does say "added", and the old answer is shown as chosen.
7. **Should the copy of unreadable answers ever be erased?** After saved text is cut short, adding a
   garment copies it to `wardrobe.unread`. It's still there once every garment has been removed.

README.md's open question about Close also stands. The example's Boiler suit behaves as it says.
