# Reviews

## 2027-01-08, at 84c0dc3 (after cooldowns)

One bug, in editing. None was found in how a tree runs, in cooldowns or in the report.

### What was tried

All of it was on the built page, in Chromium.

- 1,409 generated projects with cooldowns and effects, against a separate model written from README.md.
  Every turn and level agreed, as did the cards for dithering, crowding and cut-off actions. In 200 of
  them, every box's light was compared on every tick, with a sample of the cooldown explanations. 736
  of their repairs were taken, and each ended its problem.
- The runs in the ticket's cases. Copying, dragging, undoing and sharing a box with a cooldown.
- Files with a cooldown of 0, 40, 41, 10.5, "10" or a huge number, or with one on a priority. Files that
  were empty, cut short, doubled or deeply nested, and the same file twice.
- Projects of 80 boxes, 8 facts and 6 situations. An edit took at most 0.4 s, or 1.4 s with 40 nested
  sequences around branches that dither. A link with the longest names came back whole.
- Two tabs, replacing work and getting it back, keys in fields and dialogs, double clicks, a phone's
  width, and 2,300 random clicks, drags and keys.

### Bugs

**1. A double click on "Delete situation" repaints a fact in another situation, without warning.**

- Input: in a window of 1500 × 950, start from "The village guard, mended". With "Wolf at the fence" on
  show, press Edit situation, and double-click the middle of "Delete situation".
- Right answer: that situation goes, and the other two are as they were. The member pressed only that
  button, and never touched Market day. A double click on Delete box, Delete fact or Duplicate box acts
  once and changes nothing else.
- What it did: it deleted the situation, and also painted Market day's Danger as 3 on tick 27, where it
  was 0. That's saved, and outlasts a reload. One Undo takes back only the stray level.
- "Duplicate", beside it, does the same to the new copy, which then isn't a copy. At 1280 × 800, "Wolf at
  the fence copy" has Danger 3 on tick 29, where the original has 6, so the guard starts that fight a
  tick late.
- Both happened at all three sizes that were tried (1920 × 1080 too), with 0.08 s or 0.2 s between the
  clicks. The tick and the level depend on the window and on where the button is pressed.

### For the owner to decide

These follow README.md or may be deliberate, but could hurt a member.

1. **Replaced work can be lost while the page is still open.** The question before replacing says "Undo
   can bring it back, until you leave this page." After 200 more edits, Undo stops at the replacement.
   Neither the page nor README.md gives that limit. One edit in another tab loses it too, which
   README.md does say.
2. **A short cooldown can clear the report, though the branch below still never finishes.** A priority
   has Rounds (Patrol 6), then Bed (Night, Sleep 8), and it's always night. Bed is unreachable. Give Rounds
   a cooldown of 1, and the report says "No problems found", though Sleep only ever gets one tick at a
   time, and is interrupted all five times.
3. **A short cooldown can bring a problem that has no repair.** The ticket's first case with a cooldown of
   3 gives "Dithering: Greet ⇄ Patrol", and the card doesn't mention the cooldown.
4. **A box that can never run may get "No problems found".** A sequence that doesn't commit has
   Danger ≥ 6, Walk 4, Danger < 6, Eat 2, and is above Patrol 6. Danger is 8 on ticks 5–8. No situation
   could reach Eat, but its card is Untried, and says "None of your situations gets this far."
5. **Two situations can get the same name,** and cards tell them apart only by that. With one situation,
   add two, delete the first, and add another. The last two are both "Situation 3".

## 2027-01-08, at 3e2fe12 (a second look at the same code)

One new bug, which loses painting on a touch screen, and one more way into the last review's bug. None was
found in the explanations, the tables or the inspector.

### What was tried

All of it was on the built page, in Chromium. Touch was Chromium's emulation, and not a real device.

- Taps, swipes and pinches at a phone's, a tablet's and a laptop's size. Every tick of the ruler, with a
  mouse and a finger, and every tick of a lane with the brush.
- 164 generated projects. Every box's explanation on every tick agreed with the lights and the levels,
  and no unreachable box was tried. The village's caption, the turns, both tables and the Idle and
  Untried cards agreed with the lights too, and each card's spell was hatched.
- 2,420 random steps in the inspector and the timeline. Each time, the fields showed what was saved. Undo
  and Redo then went all the way back and forward.
- Deleting, undoing, resizing and another tab's edit, each during a drag. Ctrl+Z in fields and dialogs.
- A link on top of another link, a file or Help. Back, to a page that had missed another tab's edits.
  Blocked storage, and a save that can't be read.
- 17 odd names, through a download and a reload. Files with a byte order mark, Windows line ends or
  another encoding. Trees of about 80 boxes with up to 42 cards, where an edit took under 0.2 s.

### Bugs

**1. On a touch screen, setting a fact at a second tick erases what was set at the first.**

- Input: start from "The village guard, mended", with "Wolf at the fence" on show. With a finger, tap 10
  on the ruler, and choose "yes" in Night's field. Then tap 20 on the ruler, and choose "no" there.
- Right answer: it's night on ticks 10–19, as it is after the same steps with a mouse. The field says
  "Paint it from this tick until its next change", so a choice at tick 20 can't change ticks 10–19.
- What it did: Night is "no" on all 40 ticks, with no warning.
- A level goes the same way. Choose Hunger 9 at tick 1, 5 at tick 25, and 8 at tick 35. Only the 8 is left,
  and he no longer eats his stew. That's saved, and outlasts a reload. Undo brings the last lost choice
  back, but only by taking the new one away.
- It happened every time, at 390 × 800, 820 × 1100 and 1500 × 950, whether the finger tapped the ruler or
  slid along it. It didn't if the tick was chosen by tapping a turn in the Doing lane. The field was
  opened by a tap, and its choice made by keys, since the emulation couldn't tap the browser's own list.

**2. In a narrow window, a double click on "Delete box" paints a fact too.** This is like the last review's
bug, which is still open. That review found this button safe.

- Input: in a window of 600 × 900 or 390 × 800, start from "The village guard, mended". With a mouse,
  click "Danger ≥ 6?", scroll just far enough to see "Delete box", and double-click it.
- Right answer: the box goes, and the situations are as they were.
- What it did: it deleted the box, and also painted Night as "yes" on tick 39 of "Wolf at the fence". With
  "Trader here?", it painted Trader here. It depends on how far the page is scrolled. It didn't happen at
  960 × 900, or with a double tap.

### For the owner to decide

These may be deliberate, but could hurt a member. Undo takes each of them back.

1. **On a phone, a swipe to scroll paints, if it starts on a lane.** The lanes are as wide as the screen.
   In the mended guard, a swipe up from the middle of Hunger's lane didn't scroll, and raised ticks 21–22
   from 2 to 10. A pinch on Danger's lane repainted 20 ticks.
2. **The click that closes "Edit situation" also paints,** if it lands on a lane. The lanes are most of
   what's around that popover, and it has no button that just closes it.
3. **The arrow keys in "Wired to" move the box at each step.** On the mended guard's "Danger ≥ 6?", Down
   and then Up leave the field as it was, but the test is now Defend's last step, so he fights
   with no danger. README.md sends keyboard users to this field.
