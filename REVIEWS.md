# Reviews

None of the bugs below is still open. Bugs 1, 3 and 4 have been fixed, as have the way that the Cross
button hid when it was tapped in the panel, and the tab that lost walks silently. The owner has
accepted bug 2 as a limit, and has settled that "Plan the best evening" is right as it is.

## 2027-01-09, at 57db279

Two bugs were found. Neither is in a proved rule.

**What was tried,** on the built page in Chromium:

- 166 random evenings in random towns, at seven sizes of window, against a separate model of the
  rules. Who is lost, the room left, the letters, the atlas's totals, the plan's advice and the best
  group all agreed, with and without an ending and as the notebook filled. A tapped face's way came
  into view every time.
- The pins through a whole walk in 382 towns. No name was cut off, no badge covered anyone else, and
  the middle of each face took its own tap.
- Postscripts with markup, emoji, control characters, an input method and undo. Two tabs writing
  letters. Double clicks, a held Enter, Back with a question open, and odd addresses.
- Damaged saves and plans, and full storage, of which the page warns.
- 8,000 saved evenings, and 300 visited towns. The page opened in about a second, and a key in a
  postscript took at most 0.14 s.

### Bugs

**1. On a small phone, a tap on one person's name can cross to someone else.**

- *Input.* At 360 by 640, with nothing saved, open `?town=698`. Tap Kasimir's face, to see what he
  would cost. Then tap the middle of the name "Pia", which is lit and in plain view below his face.
- *Right answer.* Pia is picked, and nothing is crossed. Her name is part of her pin, and README.md
  has a crossing made only by a second click on the person chosen. There is no undo.
- *What it did.* It crossed Smiths' Bridge to Kasimir, and saved that. With nobody picked, a tap on
  "Pia" picks Kasimir, so two taps on her name also cross to him.
- *Elsewhere.* The same happens with Runa picked and a tap on "Pia" in town 1673, and at 640 by 360
  with Runa picked and a tap on "Kasimir" in town 49. A mouse does it too. At the first choice alone,
  over a tenth of some name belongs to a picked neighbor in 45 of the first 1,750 towns at 360 by
  640, in 184 of 1,800 at 640 by 360, and in none of 1,800 at 390 by 844.

**2. Damage to one town's plan can lose every town's plan, without a warning.**

- *Input.* With a full notebook, press "Plan the best evening" in towns 1736, 2 and 8, in that
  order. In the browser's `seven-bridges-plans`, delete the quote after `pia` in town 8's plan,
  which is the last. Or delete just the text's last character. Reload.
- *Right answer.* Towns 1736 and 2 keep their plans, whose text is whole and comes before the
  damage. README.md said of plans "that damage to one leaves the others", and the walks do survive
  such damage up to the break.
- *What it did.* All three towns had no plan, and nothing was said. The next change of plan saved
  that town's alone, and the old text was left only in a copy that the page never reads.

### For the owner to decide

Each of these was seen, and is either deliberate or already known.

- **Tapping a way in the panel can put someone else's advice above the Cross button.** At 360 by 640
  in town 1736, plan Pia and Kasimir, and meet Osip. Scroll until Kasimir's name just shows at the
  foot of the panel, and tap it. "Cross Laundry Bridge" covers his way, which gives up the plan, and
  Miss Adler's "Keeps to your plan" is just above it. The last ticket had this mended for faces only.
- **So can tapping a face, on a tall phone.** At the same point at 412 by 915, tap Tomas's face. His
  way shows, but Miss Adler's and Kasimir's lie between it and the button. And at 320 by 568, with a
  long plan and four gifts, the button hides the picked way's line about the plan.
- **"Plan the best evening" can fall short of the figure beside it.** A new player sees "Most put
  right: 0 of 5", presses it, and gets "Planned: nobody, as your notebook has no cure that fits".
  The ticket asks for the largest group. This is README.md's open question.
- **A damaged town number loses that town's atlas silently.** With 1736 changed to 1737 in the save,
  the atlas was empty and there was no warning. The first move in town 1737 then erased those walks,
  with no copy.
- **One missing quote early in the saved walks loses all the later ones,** in other towns too,
  though their text is whole. The page warns and keeps a copy, but offers no way to restore it.

## 2027-01-09, a second look, at 3544656

Two more bugs were found, both smaller than the first two, which are still open. Neither is in a
proved rule.

**What was tried,** on the built page in Chromium, where the first review hadn't looked:

- A whole evening by keyboard alone, and the focus through every screen and both dialogs. A double
  click or tap on each step of an evening, at four sizes, never took a second step.
- High contrast, large type in a wide font, and windows down to 455 by 215 and 320 by 256. Taps on
  faces in 500 towns, at each of four sizes that a phone has once the browser's bars are showing.
- A save of two towns with each of its characters deleted in turn, and cut at every seventh: 1,971
  cases. None crashed the page. It warned of all but a changed town number or postscript.
- Storage that's blocked, full and then freed, or cleared and put back from another tab. Going Back
  to a page after another tab had moved. Postscripts with half an emoji, `"]}`, or 5 MB of text.
- The tests of the towns, the save, the plan and the foresight, run as JavaScript. All 9,999 towns
  match their fingerprints there too.
- Every reply and letter, read against what the player would know by then.

### Bugs

**3. In high contrast, picking a way makes its warnings unreadable.**

- *Input.* Use a dark high-contrast theme (tried by Chromium's emulation of `forced-colors: active`
  with `prefers-color-scheme: dark`). In town 1736, plan the ending "A letter to Tomas", meet Osip,
  and click Runa's face.
- *Right answer.* Her way can be read, as it could before it was picked. It says "Gives up your
  plan", whom it puts out of reach, and how much room it leaves, and the next click has no undo.
- *What it did.* All three lines turned white on pale cream, while the other ways' "Keeps to your
  plan" stayed clear. The map's caption still gives the cost, but says nothing of the plan. In a
  light theme, it's the picked way's name and bridge that turn white on cream.

**4. A damaged save can come back with a posted letter changed.**

- *Input.* With nothing saved, in town 1736, meet Osip, Tomas, Pia, Kasimir, Runa and Mam, only
  staying a while. Pass on the ticket to Miss Adler, with the postscript "Feed the cat". Post it,
  and press "Walk it again". In the browser's `seven-bridges`, delete the quote after `cat`. Reload,
  and open that walk in the atlas.
- *Right answer.* The evening is dropped, since README.md says that if the text stops being JSON,
  everything from that evening on is lost. Or else the letter is as it was posted.
- *What it did.* The letter ended `P.S. Feed the cat}]}`. The page warned only that walks may be
  missing. The next move saved the changed letter, and the warning didn't come again.
- *Elsewhere.* Delete the `s` of `"subject"` instead. The atlas then shows an apology that was never
  sent, in place of the ticket, and "1 thing put right" becomes "0 things put right".

**More on bug 1.** At 568 by 260, a small phone on its side, the middle of a *face* can cross to
someone else too. In town 65, tap Pia's face and then Mam's: it crosses to Pia. At the first choice,
a picked pin covers the middle of another face in 16 of the first 500 towns, and in none at 640 by
280, 667 by 325 or 360 by 560.

### For the owner to decide

- **Miss Adler's letter takes her trouble for granted.** On a first evening, walk as in bug 4.
  Passing on the ticket writes "You have taught the sea for forty years, and it is time that it was
  inspected", while the notebook says "Not met yet". That she has never seen the sea is what she
  tells you on her bridge. Four other letters were rewritten for this, though a pupil might know it.
- **After one failed save, a tab can go on losing walks with nothing on screen.** With storage full,
  cross a bridge in town 1736, and dismiss the notice. Free the storage, and cross one in town 2 in
  another tab. The first tab then saves nothing more, and doesn't say so again. An evening finished
  there showed in the atlas, and was gone after a reload. With one tab, saving does resume.
- **A small window that's wider than it's tall loses the map.** At 480 by 470 the pins are a heap.
  At 320 by 256, which is 1280 by 1024 zoomed to 400%, there is no map or caption at all, and the
  page scrolls sideways. The ways in the panel still give the cost.
- **Ctrl-click on a town also leaves the Towns screen** in the tab that you clicked in, so its five
  suggestions are gone when you return.
