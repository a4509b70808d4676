# Reviews

## 2027-01-08, at 84c0dc3 (after cooldowns)

One bug, in editing. None was found in how a tree runs, in cooldowns or in the report.

### What was tried

All of it was on the built page, in Chromium.

- 1,409 generated projects with cooldowns and effects, against a separate model written from README.md.
  Every turn and level agreed, as did the cards for dithering, crowding and cut-off actions. In 200 of
  them, every box's light was compared on every tick, with a sample of the cooldown explanations. 736
  of their repairs were taken, and each ended its problem.
- The runs in the ticket's cases. Copying, dragging, undoing and sharing a box with a cooldown.
- Files with a cooldown of 0, 40, 41, 10.5, "10" or a huge number, or with one on a priority. Files that
  were empty, cut short, doubled or deeply nested, and the same file twice.
- Projects of 80 boxes, 8 facts and 6 situations. An edit took at most 0.4 s, or 1.4 s with 40 nested
  sequences around branches that dither. A link with the longest names came back whole.
- Two tabs, replacing work and getting it back, keys in fields and dialogs, double clicks, a phone's
  width, and 2,300 random clicks, drags and keys.

### Bugs

**1. A double click on "Delete situation" repaints a fact in another situation, without warning.**

- Input: in a window of 1500 × 950, start from "The village guard, mended". With "Wolf at the fence" on
  show, press Edit situation, and double-click the middle of "Delete situation".
- Right answer: that situation goes, and the other two are as they were. The member pressed only that
  button, and never touched Market day. A double click on Delete box, Delete fact or Duplicate box acts
  once and changes nothing else.
- What it did: it deleted the situation, and also painted Market day's Danger as 3 on tick 27, where it
  was 0. That's saved, and outlasts a reload. One Undo takes back only the stray level.
- "Duplicate", beside it, does the same to the new copy, which then isn't a copy. At 1280 × 800, "Wolf at
  the fence copy" has Danger 3 on tick 29, where the original has 6, so the guard starts that fight a
  tick late.
- Both happened at all three sizes that were tried (1920 × 1080 too), with 0.08 s or 0.2 s between the
  clicks. The tick and the level depend on the window and on where the button is pressed.

### For the owner to decide

These follow README.md or may be deliberate, but could hurt a member.

1. **Replaced work can be lost while the page is still open.** The question before replacing says "Undo
   can bring it back, until you leave this page." After 200 more edits, Undo stops at the replacement.
   Neither the page nor README.md gives that limit. One edit in another tab loses it too, which
   README.md does say.
2. **A short cooldown can clear the report, though the branch below still never finishes.** A priority
   has Rounds (Patrol 6), then Bed (Night, Sleep 8), and it's always night. Bed is unreachable. Give Rounds
   a cooldown of 1, and the report says "No problems found", though Sleep only ever gets one tick at a
   time, and is interrupted all five times.
3. **A short cooldown can bring a problem that has no repair.** The ticket's first case with a cooldown of
   3 gives "Dithering: Greet ⇄ Patrol", and the card doesn't mention the cooldown.
4. **A box that can never run may get "No problems found".** A sequence that doesn't commit has
   Danger ≥ 6, Walk 4, Danger < 6, Eat 2, and is above Patrol 6. Danger is 8 on ticks 5–8. No situation
   could reach Eat, but its card is Untried, and says "None of your situations gets this far."
5. **Two situations can get the same name,** and cards tell them apart only by that. With one situation,
   add two, delete the first, and add another. The last two are both "Situation 3".
