# Creature Behavior Tree Studio

A behavior tree editor for game modders. It runs a creature through scripted situations, lights the
running branch on every tick, and finds the branches that never get a turn. It opens on a village
guard who has four bugs.

It's a web page with no server, written in Stet. Stet's pages are experimental, and this one has only
been tried in Chromium.

    stet run --watch                # serves it, and needs Node 22.15 or later
    stet prove --thorough
    stet test --thorough --scripts  # needs Chromium

## Using it

- **Press Play,** or drag along the ruler. The guard acts out each tick in the village.
- **Click a box** to read why it did or didn't run on this tick, and to change it.
- **Drag boxes** to rewire them. Priorities go down, and sequences go across. With a finger or the
  keyboard, use the selected box's arrows and its "Wired to" field.
- **Paint the facts** on the timeline. A dashed line is a level that the tree tests.
- **Give an action effects** in the inspector, so that it changes facts when it finishes. "The village
  guard, with effects" shows them at work.
- **Give a sequence a cooldown** in the inspector, so that it doesn't start again as soon as it's done.
- **Read the report.** Show takes you to a problem, and many come with a repair. Once you've taken
  one, the focus stays in the report, but on no repair.

Work is saved in the browser, and can be downloaded or shared as a link. Help lists the keys.

The keys that delete, duplicate or move a box act on the selected one. They do nothing while the focus is
on another box, in the timeline, or in a popover or a menu. A key that duplicates a box puts the focus
on the copy. Undo and Redo work from any box.

"Wired to" puts a box last in the group that's chosen, but in its old place if that's the group that it
came from. It forgets that place when you leave the field, press anywhere else, or change the project in
another way, as with Undo.

Groups, actions and waits that share a name, or have none, are numbered: Snack, Snack 2, Snack 3. The
oldest keeps the plain title, a number is skipped if that title is taken, and moving a box changes none.
The saved name stays as it was typed. Capitals tell two names apart, and extra spaces don't.

## Painting

- A choice in a lane's field sets its tick and the rest of that stretch, up to the painting's next
  change. Choices in a row at one tick all set the same stretch, so the arrow keys can pass through the
  next stretch's level without joining it.
- A mouse or a pen paints as soon as it's pressed. A finger paints when it taps, or once it has set off
  sideways, and from then on it may go in any direction.
  - **A finger sets off when it's first 8 pixels across, up or down from where it landed. That's sideways
    if it has gone further across than up or down.** Otherwise it's left to scroll, and paints nothing.
  - A second finger, anywhere on the page, ends a stroke. No finger paints again until all have lifted.
  - A touch paints nothing if it's interrupted before it taps or sets off, or if it stops a page that's
    still gliding from a swipe. A touch that paints nothing leaves Undo and Redo as they were.
- A double click or a double tap that begins off the facts' lanes paints nothing, however many presses
  it has. A press is part of one if the browser says so, or if it comes within half a second of the last,
  and within 4 pixels of it for a mouse, or 30 for a finger or a pen.
- While a popover is open, a press on a lane only closes it, even if the pointer then moves. Nor is
  anything painted while a menu is open.

## How a tree runs

The brief leaves these open, so they're this page's choices.

- Every tick starts from the root, so a higher priority can always interrupt.
- An action takes 1 to 12 ticks, can't fail, and starts over if it's interrupted. A wait counts as an
  action.
- A sequence doesn't repeat a child that took time. It checks its earlier tests again on every tick,
  unless it's set to *commit*. If it loses its turn between two actions, it starts over, but no
  action is reported as interrupted.
  - A group took time if any action in it ran, even if it then ended with a test.
  - A group that passed in no time is asked again, as a test is. If it now runs an action, the sequence
    has gone back to it, and takes the later steps afresh.
- *Dithering* is three or more switches in a row between the same two branches of a priority, at most
  three ticks apart, whichever of their actions run.
  - Passing from one action to another inside either branch neither counts nor ends the spell. An
    action outside both ends it, so a cycle of three branches isn't dithering.
  - Two actions that are steps of a sequence can dither too, but only if one of them is cut short on
    two of its own turns running. The turns that count go from the one that the first switch leaves to
    the one that the last switch leaves.
  - An action that ends and starts again, with no other action in between, hasn't switched. That
    neither counts nor ends a spell, and the three ticks run from one switch to the next. Nor is it a
    switch when an action starts after three or more idle ticks.
  - Each pair has one card, about its first spell. It names the actions if just two start from the
    first switch to the last, and otherwise the branches. Show selects the first that it names.
  - The timeline's hatching, and the check that committing stops a spell, follow the same rule.
- A box is *unreachable* if a higher priority can't fail, if two higher ones can't both fail, if the
  tests that open its sequence contradict each other or ensure that a higher priority won't fail, or
  if it's inside such a box. The higher priorities may be at any level above it. Some boxes that can't
  be reached are missed, such as one that it takes three rivals to hide.
- A branch is *crowded out* if it was ready at some point in your situations, and a higher priority
  always won. That's an observation, and the page never calls it unreachable. What's inside a crowded
  branch isn't reported again, and nor is a branch whose actions are all unreachable.
  - A branch is a child of a priority. It's *ready* on a tick if it would have run an action had every
    higher priority failed, at its own level and at each level above. So any sequence around it must
    be able to get as far as it, and grouping a priority's neighbors never hides a crowded branch.
  - Its card counts all those ticks and names each higher priority that won on one, in the tree's
    order. Show goes to the first.
  - Its repair moves it above the highest rival in its own priority. There's none if no rival is there.
- The last steps of a branch that starts, but never gets that far, are only *untried*, which isn't a
  problem. If the wolf always comes once the guard has reached the inn, his meal is untried.
- An action is *cut off* on a tick if it would have run without the effects of the action that has just
  finished, but those make a sequence around both, which is under way, fail at a test that it had
  already passed.
  - Only a test that's wired straight to that sequence counts, and only if it would still hold without
    those effects. A sequence that has gone back to an earlier step hasn't passed the later tests.
  - An action that would be untried, and is ever cut off, is a problem instead. Later steps stay untried.
  - Its one card is about the earliest such tick of the first situation that has one. Show selects the
    test.
- A repair is only offered if it helps, with the effects that the repaired tree would cause. No move
  takes a branch out of its group, or leaves another box newly called unreachable.
  - A crowded branch's move is tried on every situation. The branch has to run, and so does every box
    that ran before. So two branches that are only ever ready together get no move.
  - An unreachable box's move has to leave it no longer called unreachable. The tree alone decides
    that, since the situations may never call for the box. So it's offered even if another box then
    loses every turn: with Hunger only ever 0 or 9, Supper moves above Snack, and crowds it out.
  - Committing is tried on the sequences around the actions that start in the card's spell. It has to
    end all dithering between the pair, in every situation, and every box that ran before still has to
    run.
  - For a cut-off action, committing is tried on the sequence that its card names. The action has to
    run, and so does every box that ran before.
  - A repair may still bring a different problem, such as new dithering, which gets its own card.

## Effects

An action or a wait has up to three effects, each on a different fact. An effect raises or lowers a
0–10 fact by 1 to 10, or sets any fact to a level on its scale. A file or a link that breaks these rules
is refused, and a fact can't be deleted while an effect changes it.

Every situation starts from the levels that are painted on tick 1. On each later tick, a fact goes on
from its last level in two steps, each of which stops at the ends of its scale:

1. If an action finished on the last tick, its effects apply. An interrupted action changes nothing.
2. The fact moves by as much as its painting does. So a yes-or-no fact takes its painted value when
   that changes.

- Tests, the village, the lanes and the report use these levels. Effects neither make a box unreachable
  nor free one.
- A lane's bars are the levels, and an outline is the painting wherever that differs. A diamond marks
  each tick on which step 1 changed the level, even if step 2 then made up for it.
- The brush and a lane's field edit only the painting, so the field holds the painted level. Where the
  fact's level differs, it's shown beside the field.
- Changing an effect's fact keeps the rest of it if that suits the new fact's scale.

## Cooldowns

A sequence may have a cooldown of 1 to 40 ticks, which it loses if it's turned into a priority. A file
or a link with any other length, or with a cooldown on another kind of box, is refused.

- The cooldown starts when the sequence succeeds, having run an action or a wait since it last began,
  even one that was cut short. A sequence that's interrupted, fails, or passes on tests alone doesn't
  start one. Every situation starts with nothing cooling down.
- It lasts for that many ticks, from the tick after the success, whether or not the sequence is tried.
- If the sequence is tried on one of those ticks, it fails at once, and none of its children is tried.
  Only then does an explanation blame the cooldown.
- A step that's already done isn't tried, so its cooldown doesn't fail the sequence that has moved on
  from it.
- A sequence that has a cooldown and holds an action or a wait counts as one that can fail, so it makes
  nothing below it unreachable. If it holds neither, it never cools down, and the setting changes nothing.
- Nothing inside a sequence that's cooling down is *ready*, so those ticks don't count as crowding.
- A short cooldown can make a sequence dither with the branch below it, which is reported as usual.
- The box says "cooldown 10" or "commits, cooldown 10" on a line of its own, which no finding replaces.

## Limits

- A project has up to 80 boxes, 8 facts and 6 situations of 40 ticks.
- A sequence of dozens of steps is drawn small, even at full zoom.
- The browser keeps one project, which its tabs share, and a change in one tab clears Undo in the
  others. A tab that has slept through a change refuses its next edit, and catches up.
- That project is in the browser's ordinary storage, so a browser that's killed can lose a minute of
  work. A save that can't be read is kept as `project.unread` at the next edit, and isn't recovered.

## Quirks that stay

These are known, and are meant to stay as they are.

- Undo keeps 200 steps, which also limits bringing back work that was replaced.
- A sequence that's turned into a priority forgets that it commits.
- Changing a test's fact resets its comparison and its level.
- The click that closes the browser's own drop-down list can paint, if it lands on a lane.
- Two situations may share a name.

## What's proved

These hold for every tree and every timeline, whenever the code returns an answer. The files are in
site/src/rules, and `stet prove --list-claims` prints their claims.

**What's run** (outline.stet, project.stet, conditions.stet and study.stet)

- The tree has just the project's boxes, in their order, with their settings, effects, cooldowns
  and wires.
- A run is given just what was painted, and a fact that isn't painted counts as painted 0.
- A level that's exactly a test's threshold passes "at least", and fails "below".
- Every situation is run, and the report is worked out from that tree and those runs.
- **No two groups, actions or waits have the same title.** Which box gets which is only tested.

**A run** (run.stet and turns.stet)

- **At most one action runs on any tick.** The lit boxes are that action and the groups around it.
- **An interrupted action is stopped before another begins.** A run's log has every start, finish and
  stop, in order, and nothing else. The timeline is given just the turns that the actions took.
- **A sequence never advances past a failed child.** It fails too, and its later children are skipped.
- Unless a sequence commits, it only gets past a test that's wired straight to it on the ticks when that
  test holds. A test inside a step that's already done isn't checked again.
- A sequence that's under way never goes straight back to a step that took time. It can still repeat
  that step, if it first goes back to an earlier group that had passed in no time.
- An action finishes after exactly its number of ticks in a row, and starts over if it's interrupted.

These rest on the *laws* in laws.stet, which say when a box is tried, what a sequence remembers, when
it's cooling down, and when a group is running or finished. Each tick is proved to obey them, and they
leave only one way for it to go (decide.stet).

**Cooldowns** (cooldowns.stet)

- **Nothing inside a sequence is tried, or runs, while it's cooling down.**
- **A cooldown lasts exactly its number of ticks, and only a success starts one,** after an action or a
  wait has run. So a run starts with none, and a box that has no cooldown never cools down. The count
  that an explanation is given is the number of ticks since that success.
- A sequence that's tried while it's cooling down fails at once. At any other time, it only fails after
  trying a child.

**Levels** (levels.stet, run.stet and lanes.stet)

- Each fact starts as it's painted, and goes on by the two steps under Effects. Tests check those levels.
- **A fact only gets further from its painting on the tick after an action with an effect on it has
  finished.** So an interrupted action changes nothing, and a fact that has no effect on it is always
  as it was painted.
- A lane is given those same levels, and a mark on just the ticks when an effect changed one.

**A lane's field** (tracks.stet)

- **A choice never changes an earlier tick,** or one beyond its stretch, whatever was chosen before. Its
  own tick gets the level. That it fills the whole stretch, and is given the tick on show, is only tested.

**Unreachable boxes** (reach.stet)

- **A box that the analysis calls unreachable is skipped on every tick of every timeline,**
  whatever the effects. The analysis is given only the tree.
- Its reason is true. A rival that's named does come first, in the box's priority or in one around it,
  and can't fail in the case that the reason gives. Tests that are said to contradict each other can't
  all pass.
- It always finds a box behind a higher priority that wouldn't fail even with every test failing and
  every possible cooldown under way. It also finds all that's inside a box that it calls unreachable.
- Finding the kinds that depend on tests is only tested, and some boxes that can't be reached are
  missed. So "No problems found" doesn't prove that every box can run.

**Crowding** (neglect.stet and readiness.stet)

- A branch that's called crowded out never ran. It was ready on exactly the ticks that are counted,
  lost each to a rival that's named, and lost at least one to each of those.
- Ready means that, by the laws, it runs on that tick if all its higher priorities fail.
- Every branch that was ready and never ran is reported, unless one around it is, or all its actions
  are called unreachable.
- The untried and cut-off actions are just those that never ran, aren't called unreachable, and aren't
  in a crowded branch.

**Cut-off actions** (cutoffs.stet)

- An action that would be untried is found to be cut off just if the rule under "How a tree runs" says
  so. What would have run is worked out by the same laws, without the last action's effects.
- Each is found once, on the earliest such tick of its first situation, with a test and a sequence that
  fit the rule.
- The action that's blamed has an effect on the fact that the test checks. So a project with no effects
  has nothing that's cut off.

**Dithering** (turns.stet)

- The spells that are found are exactly those that "How a tree runs" describes, each with its pair, its
  first and last ticks, its number of switches and the actions that start in it. No action outside
  the pair starts during one.
- **Three quick switches in a row between two branches of a priority are always reported,** however
  many steps the branches have.

**The report** (findings.stet)

- Each crowded branch, cut-off action and dithering pair that's found has a card. So does each box that's
  called unreachable, which may share it with its siblings or its group. No other card counts as a problem.
- Show is given a crowded branch's first ready tick. For dithering, it's given the start of a spell, and
  the higher of its two actions, or of its two branches if it has more. For a cut-off action, it's
  given the test and the tick, and committing is offered just if it helps.

**Repairs** (repairs.stet)

- Committing sets one sequence to commit, and leaves every other box and wire as it was.

## What's checked as it runs

- **That a repair helps is checked before each offer,** by trying it on a copy. It's proved that no card
  skips the check, and that the check agrees with what the page works out once the repair is taken
  (repairs.stet and findings.stet). Helping means only what "How a tree runs" says, so a repair may
  bring a different problem. Some other edit might help where none is offered.
- A project's shape, its limits and the rules for its effects and cooldowns are checked on every edit,
  and when a save, a file or a link is read.

## What's only tested

- That a dithering pair has only one card, and that it's about the first spell. That a cut-off action
  has only one, and is left off the Untried card.
- That effects don't change which boxes are called unreachable.
- That a project with no cooldowns is reported as it was before there were any.
- The words on a card, the Idle and Untried cards, the two tables, and which box an explanation blames.
- That a move changes only what its button says, that a button names its repair's boxes, and that a
  card about dithering or an unreachable box offers a repair whenever it could.
- That grouping a priority's neighbors leaves each crowded branch reported, and the same boxes
  unreachable.
- That a move stays inside its group, and that a test's title says what it checks.
- Editing, where the keys act and the focus goes, how the pointer and the keys paint, Undo, layout,
  saving and links.
- That a button, the closing of a popover and a scroll paint nothing, and that going through "Wired to"
  and back leaves the tree as it was. Touch is tested in Chromium's emulation, and not on a real device.
  A pen, a slow double click and the touch that stops a gliding page were only tried by hand there.
- That the page shows what the rules worked out, including the levels in the lanes, the village and the
  explanations, the hatching and the count of problems.
- That nothing panics.

A claim can be wrong too, so generated trees are also compared with separate models: every box's light
and cooldown with a recursive interpreter, every level with one that's worked out from the log, crowding
with runs in which the higher priorities are made to fail, cut-off actions with runs that are painted by
hand without the last effects, and dithering with each pair's switches, as read from their lights. Their
repairs are taken, to see that they help.

## The code

In site/src, rules/ has plain functions, state/ has the vars, and views/ and village/ draw them.
rules/proofs/ has lemmas that would be in the way of the code.

The page uses Stet's look, icons, panes, zoomable, data_table, undo, uploads, sortable's dragging,
dialog, toasts, tabs, menus, tooltips and shortcuts. It leaves these parts:

- tree_view and sortable's lists draw rows in one direction, where the board needs wires, with
  priorities going down and sequences across.
- data_table's grid edits cells by typing, where the timeline is a chart to paint on.
- combobox is for searching, and the lists here are short enough for a plain select.
