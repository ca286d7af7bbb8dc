# Seven Bridges, Last Evening

Your steamer leaves at dawn. Seven people are waiting to say goodbye, one on each bridge of a river
town. You may cross a bridge only once, and you can't cross them all.

- **Walk.** Choose someone on a lit bridge. The map shows who that crossing would put out of reach,
  and a second click makes it. There is no undo. Each way also says how many goodbyes it leaves room
  for in all, and warns you if another leaves more, as it can even when nobody is put out of reach.
- **Say goodbye.** There's time to bring up one thing that you were given earlier, and you leave
  with a keepsake or some news. Each person has a trouble that one other person's gift puts right.
- **Write.** When the bridges run out, or you choose to stop, you write to those you missed, and can
  pass on a gift that they need if you have it. Then you hear how everyone was in the spring. A
  postscript can be any length.
- **Fill the atlas.** An ending is who you missed and where you stopped, and a town has from 8 to
  16. The atlas keeps each finished walk with its letters, and lists apart those you cut short.
- **Keep a notebook.** It gives a person's trouble once you've reached their bridge, their gift once
  you've received it, and their cure once you've put them right, there or by a posted letter. It
  draws on every saved evening in every town. Knowing of a gift isn't carrying it.
- **Make a plan.** Each town has its own: at most one ending, chosen in the atlas, and any people to
  put right, chosen in the notebook once it shows their cure. An addition is refused if no evening
  from home could do the whole plan. While tonight still could, each way says whether it keeps to
  the plan, the map flags those that do, the words that you need are marked, and you're warned if
  ending the walk would give it up. A plan never chooses or forbids anything.
- **Plan the best evening.** That button in the atlas replaces the people in this town's plan with
  the largest group that one evening from home can put right, and a notice names them. If the plan
  has an ending, it stays, and only evenings with that ending count. Of two groups of one size, it
  takes the one with the first person on whom they differ, in the notebook's order. Tonight's walk
  makes no difference. Like any plan, it holds only people whose cures the notebook shows, so until
  that has all seven, the group may fall short of the atlas's figure, or be empty. A line under the
  button says so.

There are 9,999 towns, and an address such as `?town=1736` always leads to the same one. Walks and
plans are kept in your browser, and nothing is sent anywhere. While a move or a change of plan is
unsaved, a warning that can't be dismissed stands in place of the title.

It works by mouse, touch or keyboard, and in high contrast. Picking someone, on the map or in the
panel, leaves their way in view, clear of the Cross button. A way that's picked in the panel moves
only as far as that takes.

Where pins crowd the map, the walker steps aside to open ground nearby, or into the river if a small
island has none. A district's name is left off where something would cover it, and on a phone they
all are. The panel says where you are. A "loses" badge is left off where it might touch someone
else's name, face or badge, since the way and the caption say the same. That's about six in ten of
them at 360 by 640, and one in fifty on a laptop.

It's a page of HTML and SVG, written in Stet. **Stet's pages are experimental,** and this one has
only been tried in Chromium.

    stet run --watch    # serves it at http://127.0.0.1:8080, and needs Node 22.15 or later
    stet test           # runs the tests, some of them in Chromium. Add --scripts for high contrast
    stet prove          # proves the claims
    stet release        # writes the site to site/dist

## Limits

- **Where two people's names or faces overlap, a tap or a click may pick either, and never crosses.**
  To cross, press a part of the picked person that's clear of anyone else, or use the panel.
- **Damage that leaves a sound save isn't noticed,** such as "bat" for "cat" in a postscript. If the
  save is damaged elsewhere too, the page warns, but an evening whose own text is sound is kept.
- **A journal that no longer fits its town is passed over.** If its number is damaged into another
  town's, or the generator changes, there's no warning, and the next move in that town replaces it
  with no copy.
- **A browser that's killed may lose its last minute of saves.** They're kept in its local storage,
  which it writes out when it chooses. And of two tabs that save within a few milliseconds, one may
  lose its move.
- **Two tabs' walks aren't merged.** If a tab's save fails and another tab then saves, the first
  can't save again without erasing that. So it goes on warning until it's reloaded, which loses what
  it hadn't saved. The same goes for plans. Otherwise, the next move saves the unsaved moves too, and
  the next change of plan saves the plans.
- **A damaged plan is dropped without a warning.** Plans are saved apart from the walks, so it costs
  none of those. If damage to the walks takes a cure out of the notebook, that person is left out of
  every plan too. One whose aims are damaged into others that could be done isn't noticed. If the
  plans' text stops being JSON, every town's plan is lost, and has to be made again.
- **A plan alone doesn't put a town on the Towns screen.** Until you've crossed a bridge there, the
  way back to it is its address.
- **A screen smaller than 360 by 640 may have no room for a picked way's line about the plan.** At
  320 by 568, with a long plan and full pockets, the name shows and the line can need a scroll.
- **Damage early in the saved walks can lose all the later ones,** in other towns too. The page warns
  and keeps a copy of the damaged text, but it can't restore that copy.
- **A small wide window heaps the pins, or has no map.** They're a heap at 480 by 470, and at 320 by
  256 there's no map or caption. The ways in the panel still give the cost.
- **On a tall phone, other ways may lie between the picked one and the Cross button.**
- **Ctrl-click on a town also leaves the Towns screen** in the tab that you clicked in.
- **Miss Adler's letter takes it for granted that she has never seen the sea,** though she tells you
  that only on her bridge.

## The rules that it keeps

The proofs cover the answers that the rules work out, and not the page around them. So for every
rule here, it's only tested that the page asks about the right town, evening and notebook, that it
shows the answer, and that each button does what it says. The proofs also assume that the code
finishes: it's only tested that it doesn't crash or hang.

Below, a *move* is a step of an evening, such as crossing a bridge or posting the letters. A town's
*journal* is its saved evenings, tonight's included.

| Rule | Proved | Only tested |
|-|-|-|
| No bridge is crossed twice. | A walk never repeats a bridge, each crossing starts where the last ended, and no move takes one back until the letters are posted and you begin again. A bridge can be taken just when it's unused and has an end where you stand. | |
| The bridges can't all be crossed. | In any town, and from any start, every walk misses somebody. This is Euler's argument, in `euler.stet`. | That each of the 9,999 numbers makes a town, in which six goodbyes are possible and everyone can be met. |
| An address always leads to the same town. | | The bridges, home, names and layout of all 9,999 towns, against fingerprints taken as they were first published. |
| The drawing agrees with the town. | | In all 9,999 towns, at points along each line: a street keeps to its district, a bridge spans only its own river, and no two bridges or shores touch. That the SVG holds those lines is read back in a few towns. |
| The map shows who would become unreachable. | A crossing lists, and the map marks, exactly those whom you could still reach before it and couldn't after it, apart from the person it meets. While you're choosing, a bridge is lit just when you can cross it and it has no such mark. | That a bridge is crossed only while the map shows its cost: if the mouse is on someone else, the first press just brings the map back. That on a phone no label is cut off, in a few of the most cramped towns. |
| You cross only to the person whom you chose. | | That a tap or a click picks someone who is drawn there, and crosses just when that's the picked person alone. It's tried at points all around a picked pin in three crowded towns, down to 568 by 260, and on each face in five more. |
| The walker hides no name and can be found, and a district's name is readable or left off. | | That the walker passes behind names. That in all 9,999 towns, at rest, more than half of the walker is clear of the pins, by an estimate of their sizes. The real sizes are read back in a few crowded towns, at six sizes of window from a phone's up, with the districts' names too. A much wider font could outgrow the estimate. |
| A "loses" badge is clear of other people's names and faces, or left off. | | It goes by the same estimate. The real sizes are read back in those crowded towns, and in two towns at each width where more badges appear. |
| A way says how many goodbyes it leaves room for. | The number is the most goodbyes in any walk that goes that way next. You're warned just when another way from here leaves more, and told the most that any leaves. So a crossing with no warning never costs a goodbye. | That the longest caption shows whole on a phone, and covers no pin. |
| A move acts on what you were shown. | A move that's allowed has its effect, and any other changes nothing. If the saved evening isn't the one that was shown, as when another tab has got there first, the save stays as it is. | That a tab which has fallen behind then catches up. |
| Conversations use only what you gathered earlier. | Only a gift from an earlier goodbye can be brought up. Any such gift can be, and you can always stay silent. The reply is one that was written for that gift. | That every topic has a reply, that it's the right person's, and that the prose itself gives nothing else away. That test looks for each gift's telltale words, so it would miss a hint in other words. |
| A letter uses only your shared past and what you gathered that evening. | A letter can only pass on a gift that was gathered. | That no letter, under any subject, speaks of another gift, or of the trouble of anyone who may have been missed. That test looks for a list of words for each. It can't see a hint in other words, a letter that only takes a trouble for granted, or some other detail from the bridge, and it can't tell whether a memory is really shared. So a new letter still needs a reader. The spring's news comes later, and may tell you what you never learned. |
| The letters go to exactly the people you missed. | When a walk is over, each missed person has one letter and nobody else has any. Rewriting one leaves the others alone, they're posted as written, and nothing changes afterward. | That a postscript is kept whole as it's typed or pasted. |
| The spring's news follows from the evening. | Someone is put right just when what they need was brought up on their bridge, or passed on in a posted letter. That decides which of their two pieces of news is told. | That the news is the right person's, and the tally of the evening. |
| The atlas records your walks. | No move loses a finished walk from the atlas, records it twice, or touches another town's journal. Only a move or a change of plan saves anything. A town opens on its saved journal if that fits its bridges and home. If not, it starts afresh, and the next move replaces that journal (see Limits). Every past walk in a journal is a finished one, from that town's home. | That the browser keeps the save, with two tabs too. The "said before" marks. |
| If something that you did isn't saved, the page tells you. | | That after a failed save, a tab warns just while a reload would lose something, and never erases what another tab saved. It's tried for moves and plans, with storage full and freed. A killed browser, or two tabs that save at the same instant, get no warning (see Limits). |
| The atlas's figures are right. | The endings listed are exactly those that some walk can reach, once each. Each walk is under its own ending, or else counts as cut short. "Most put right" is that of your best evening, and no evening can beat the number that it's out of. | That some evening does reach that number, in all 9,999 towns. The count of endings found. |
| The notebook shows all that you've learned, and nothing else. | An entry has a trouble just when some saved evening, in any town and finished or not, reached that bridge. It has a gift just when one got past the greeting there, and a cure just when one put them right. | That each trouble is one sentence which names no gift, by the same lists of words, so a hint in other words needs a reader. |
| A way keeps to your plan exactly when some evening that takes it next does all of it. | The plan is called possible just when tonight could still do all of it, given what has been said. There's advice only while it's possible. A way then keeps to the plan just when you could take it and still do it all, and you're warned of stopping just when that would give it up. At least one way, or stopping, keeps to it. The marked words are the cures of the people in the plan. The spring's line says whether you did it all. | That the advice fits a phone. That the evenings which the proofs count as possible can really be played, in three towns. |
| A plan holds only what could be done, and gives nothing away. | An addition is accepted just when the notebook shows every cure in the new plan, and some evening from home does all of it. A refusal changes nothing, a removal takes out just that part, and neither touches another town's plan. Once a saved plan has been read, it opens unchanged if it passes that check. No plan that fails the check is opened. | Saving plans and reading them back, through reloads and with two tabs. That a wrong name in one town's plan leaves the others. Worse damage loses them all (see Limits). |
| "Plan the best evening" picks the largest group among those whose cures you know. | The notebook shows each one's cure, and one evening from home can do the whole plan. The plan's ending stays, and none is added. With that ending, no larger group of those people can be put right. A tie goes to the group with the first person on whom they differ. No other town's plan is touched, and no move is made. | That it always finds a plan, and that with a full notebook and no ending, the group is as large as the atlas's figure, in all 9,999 towns. That the saved walks stay as they were. The notice, and that the button fits a phone. |
| You can read a way before you take it. | | That once a face or a way is picked, the way's name and its line about the plan show above the Cross button, and the map stays put. That a way in clear view doesn't move when it's picked in the panel, by finger, mouse or key. It's read back in one town, at up to three sizes of window. |
| In high contrast, whatever is chosen can be read, and looks chosen. | | Pictures of each screen, in Chromium's imitation of a dark theme and a light one. It hasn't been tried on Windows itself. |
| A plan never changes what you may do, or what the atlas records. | Changing a plan makes no move. | That it leaves the saved walks as they were, even another tab's, and that a way which gives up the plan can still be taken. The rules of a walk and of the atlas are never given the plan. |
| A damaged save gives back each evening as it was played, or drops it. | Saved walks read back whole if they're undamaged. Of the evenings that can be read from a damaged save, a town keeps exactly those that belong in its journal. | Picking those evenings out of the text, and putting the towns back together. That none comes back changed: each character of a save is lost, replaced by a quote or has one put before it, and the text is cut at each, with postscripts that look like JSON too. That the player is warned of damage, and not of a sound save. |

A save is checked at run time, as it's read, against the rules of a town, a walk, an evening and a
journal. An evening is dropped if it breaks one, lacks a field or has one that's unknown, and if it
was tonight's, that town starts a new walk. A journal whose town number can't be read is dropped
whole, as is a list whose name is damaged. If the text stops being JSON, everything from that evening
on is lost. In each case the page warns the player. If anything was lost, the next move copies the
damaged text to `seven-bridges.replaced` or `seven-bridges.unread` in the browser's storage, if
there's room.

The generator can't change without changing the towns, and so emptying their atlases. That's why a
test pins every town.

## Where things are

Everything is in site/src, apart from the script in test/ that tries high contrast.

| Files | What they have |
|-|-|
| `people`, `town`, `walk`, `euler`, `foresight`, `outlook` | Who waits where, who can be reached, and how many goodbyes are left |
| `evening`, `script`, `story/` | The goodbyes and letters, and their words |
| `endings`, `atlas`, `journal`, `save` | The endings, and what's saved |
| `notebook`, `plan`, `plans` | What has been learned, whether a plan can be done, the best group, and each town's plan |
| `map/` | Making a town from its number, its geometry, and the room that the pins leave |
| `game`, `planner`, `wording`, `app`, `views/` | The page's state, and what it draws |

The page uses Stet's look, tabs, dialogs, toasts and icons. It leaves out extra/zoomable, since the
whole map has to stay in view to show what a crossing costs, and tooltips, since the map's caption
has to work by touch too. It has no table for extra/data_table, and no keys but Escape for shortcuts.
The warning of a failed save isn't a toast, since that could be dismissed, and would cover the Cross
button on a phone.
