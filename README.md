# Creature Behavior Tree Studio

The studio lets a game modder debug a creature's behavior tree without launching the game. You wire boxes
into a tree, and paint facts such as hunger along a short timeline. The studio runs the creature through
it, lights the running branch on every tick, and reports the branches that dither or never get a turn.

It's a web page with no server, written in Stet. To start it, run this command in the project's folder,
and open the address that it prints. You need Stet, and Node 22.15 or later.

    stet run --watch

Stet's pages are experimental, and this one has only been tried in Chromium.

## Find and mend a bug

The studio opens on a village guard who has four bugs. If it shows other work, press **Start from** and
choose "The village guard, with four bugs".

1. **Read the first card** in the report. It says that the guard can't make up his mind:

   > Dithering: Fight the wolf ⇄ Patrol
   >
   > They swap 8 times on ticks 9–16 of “Wolf at the fence”.

2. **Press Show** on that card. The timeline goes to tick 9, where the hatched turns begin, and the box
   "Fight the wolf" is selected and lit.
3. **Press Next tick,** the second arrow after Play. The guard is back on patrol, and the panel for the selected
   box says why:

   > Tick 10: Interrupted, because “Danger ≥ 6?” failed before it.

   Danger wavers between 5 and 6. The sequence "Defend" checks it on every tick, so he keeps dropping
   the fight.
4. **Press Make “Defend” commit,** which is the card's repair. A sequence that commits stops checking the
   tests that it has passed.
5. **See what changed.** The card and the hatching are gone, and the count of problems has gone from 4
   to 3. The guard fights on ticks 9–13 and rings the bell on ticks 14–15, and the panel now says:

   > Tick 10: Running, with 3 more ticks to go.

The other three bugs are mended in the same way, and Undo takes any repair back. Press Play to watch the
guard act out a situation in the village, or click any box to read why it did or didn't run.

## What's proved

A proof covers every tree and every timeline, whenever the code returns an answer. The files that are named
here are in site/src/rules, and `stet prove --list-claims` prints their claims.

SPEC.md's four rules are proved. The first three open run.stet, and the fourth opens reach.stet.

1. **At most one action runs on any tick.** The lit boxes are that action and the groups around it.
2. **An interrupted action is stopped before another begins.** A run's log has every start, finish and
   stop, in order, and nothing else.
3. **A sequence never advances past a failed child.** It fails too, and its later children are skipped.
4. **A branch is called unreachable only when the tree's structure proves it.** The analysis is given only
   the tree, and a box that it names is skipped on every tick of every timeline, whatever the effects.

Much of [the rules below](#the-rules) is proved too.

- **What you made is what's run** (outline.stet, project.stet, conditions.stet and study.stet). The tree has
  just your boxes, with their order, settings and wires. Every situation is run just as it was painted,
  each test compares as it should, and the report is worked out from those runs. No two groups, actions or
  waits have the same title.
- **Every tick follows "How a tree runs"** (laws.stet, decide.stet and run.stet). The *laws* say when a box
  is tried, what a sequence remembers, when it's cooling down, and when a group is running or finished.
  Each tick obeys them, and they leave only one way for it to go. It follows that actions keep time, that
  a sequence heeds its tests unless it commits, and that it never goes straight back to a step that took
  time. The timeline is given just the turns that the actions took (turns.stet).
- **Cooldowns start, last and block a sequence as "Cooldowns" says** (cooldowns.stet). Nothing else makes a
  sequence fail before it has tried a child, and an explanation is given the true count of ticks.
- **Levels follow the two steps under "Effects"** (levels.stet, run.stet and lanes.stet). A fact only gets
  further from its painting on the tick after an action with an effect on it has finished, so a fact with
  no effect on it is always as it was painted. A lane is given those levels, and a diamond on just
  the right ticks.
- **A choice in a lane's field sets its tick,** and never changes an earlier one, or one beyond its stretch,
  whatever was chosen before (tracks.stet).
- **The reason that's given for an unreachable box is true** (reach.stet). The analysis always finds a box
  behind a higher priority that wouldn't fail even with every test failing and every possible cooldown
  under way, and it finds all that's inside a box that it names.
- **The crowded branches are just those that the rule describes,** each with its true count, rivals and
  first tick (neglect.stet and readiness.stet). Every other action that never ran, and isn't called
  unreachable, is either cut off or untried, and never both (study.stet).
- **The cut-off actions are just those that the rule describes,** each found once, at its first tick, with a
  test and a sequence that fit (cutoffs.stet). The action that's blamed has an effect on the tested fact.
- **The spells of dithering are just those that the rule describes,** each with its pair, ticks, switches
  and actions (turns.stet). So three quick switches between two branches are never missed.
- **Every problem that's found has a card, and no other card counts as a problem** (findings.stet). Show is
  given the right box and tick for a crowded branch, a cut-off action and a spell of dithering. A cut-off
  action's repair is offered just if it helps.
- **Committing sets one sequence to commit,** and leaves every other box and wire as it was (repairs.stet).

Two things are checked each time, as the page runs.

- A repair is tried on a copy before it's offered. It's proved that no card skips that check, and that the
  check agrees with what the page works out once the repair is taken (repairs.stet and findings.stet).
- A project's shape, limits, effects and cooldowns are checked on every edit, and whenever one is read.

## What's only tested

- The tests check that the page shows what the rules worked out, that the example above runs as it's
  written, and that nothing panics.
- They check the words on the cards and the boxes, the Idle and Untried cards, the two tables, which box
  gets which title, and which box an explanation blames.
- They check that a dithering pair has only one card, which is about its first spell, and that a cut-off
  action has only one.
- They check that the unreachable boxes that depend on tests are found, and that effects don't change which
  those are. They also check that grouping a priority's neighbors hides no crowded or unreachable box.
- They check that a move stays inside its group and changes only what its button says, and that a card about
  dithering or an unreachable box offers a repair whenever it could.
- They check editing, the keys, the focus, Undo, layout, saving and links, and all the rest of "Painting",
  including that a choice fills its whole stretch from the tick on show.
- Touch is tested in Chromium's emulation, and not on a real device. A pen, a slow double click, a double tap
  on a busy page and the touch that stops a gliding page have no test, and were only tried by hand there.

A claim can be wrong too, so generated trees are also compared with separate, slow models of the lights,
the cooldowns, the levels, crowding, cut-off actions and dithering. Their repairs are taken, to see that
they help.

## The rules

SPEC.md leaves these open, so they're the studio's own choices.

### Editing

- You drag boxes to rewire them. Priorities go down, and sequences go across. With a finger or the keyboard,
  you use the selected box's arrows and its "Wired to" field.
- "Wired to" puts a box last in the group that's chosen, but in its old place if that's the group that it
  came from. It forgets that place when you leave the field, press anywhere else, or change the project in
  another way, as with Undo.
- Help lists the keys. Those that delete, duplicate or move a box act on the selected one, and do nothing
  while the focus is on another box, in the timeline, or in a popover or a menu. A key that duplicates a box
  puts the focus on the copy. Undo and Redo work from any box.
- Groups, actions and waits that share a name, or have none, are numbered: Snack, Snack 2, Snack 3. The
  oldest keeps the plain title, a number is skipped if that title is taken, and moving a box changes none.
  The saved name stays as it was typed. Capitals tell two names apart, and extra spaces don't.

### Painting

- You drag along the ruler to choose a tick, and paint each fact on its lane. A dashed line is a level that
  the tree tests. A fact that isn't painted counts as painted 0.
- A choice in a lane's field sets its tick and the rest of that stretch, up to the painting's next change.
  Choices in a row at one tick all set the same stretch, so the arrow keys can pass through the next
  stretch's level without joining it.
- A mouse or a pen paints as soon as it's pressed. A finger paints when it taps, or once it has set off
  sideways, and from then on it may go in any direction.
  - A finger sets off when it's first 8 pixels across, up or down from where it landed. That's sideways if
    it has gone further across than up or down. Otherwise it's left to scroll, and paints nothing.
  - A second finger, anywhere on the page, ends a stroke. No finger paints again until all have lifted.
  - A touch paints nothing if it's interrupted before it taps or sets off, or if it stops a page that's
    still gliding from a swipe. A touch that paints nothing leaves Undo and Redo as they were.
- A double click or a double tap that begins off the facts' lanes paints nothing, however many presses it
  has. A press is part of one if the browser says so, or if it comes within half a second of the last, and
  within 4 pixels of it for a mouse, or 30 for a finger or a pen.
- While a popover is open, a press on a lane only closes it, even if the pointer then moves. Nor is anything
  painted while a menu is open.

### How a tree runs

- Every tick starts from the root, so a higher priority can always interrupt.
- A level that's exactly a test's threshold passes "at least", and fails "below".
- An action takes 1 to 12 ticks in a row, can't fail, and starts over if it's interrupted. A wait counts as
  an action.
- A sequence doesn't repeat a child that took time, or check a test inside it again. It checks its own
  earlier tests again on every tick, unless it's set to *commit*. If it loses its turn between two actions,
  it starts over, but no action is reported as interrupted.
  - A group took time if any action in it ran, even if it then ended with a test.
  - A group that passed in no time is asked again, as a test is. If it now runs an action, the sequence has
    gone back to it, and takes the later steps afresh.

### Effects

You give an action or a wait up to three effects, each on a different fact. An effect raises or lowers a
0–10 fact by 1 to 10, or sets any fact to a level on its scale. "The village guard, with effects" shows them
at work.

Every situation starts from the levels that are painted on tick 1. On each later tick, a fact goes on from
its last level in two steps, each of which stops at the ends of its scale:

1. If an action finished on the last tick, its effects apply. An interrupted action changes nothing.
2. The fact moves by as much as its painting does. So a yes-or-no fact takes its painted value when that
   changes.

- Tests, the village, the lanes and the report use these levels.
- A lane's bars are the levels, and an outline is the painting wherever that differs. A diamond marks each
  tick on which step 1 changed the level, even if step 2 then made up for it.
- The brush and a lane's field edit only the painting, so the field holds the painted level. Where the
  fact's level differs, it's shown beside the field.
- Changing an effect's fact keeps the rest of it if that suits the new fact's scale. A fact can't be deleted
  while an effect changes it.

### Cooldowns

You can give a sequence a cooldown of 1 to 40 ticks, so that it doesn't start again as soon as it's done.
No other kind of box has one, so a sequence loses it if it's turned into a priority.

- The cooldown starts when the sequence succeeds, having run an action or a wait since it last began, even
  one that was cut short. A sequence that's interrupted, fails, or passes on tests alone doesn't start one.
  Every situation starts with nothing cooling down.
- It lasts for that many ticks, from the tick after the success, whether or not the sequence is tried.
- If the sequence is tried on one of those ticks, it fails at once, and nothing inside it is tried. Only then
  does an explanation blame the cooldown, and count the ticks since the success.
- A step that's already done isn't tried, so its cooldown doesn't fail the sequence that has moved on from it.
- The box says "cooldown 10" or "commits, cooldown 10" on a line of its own, which no finding replaces.

### What the report finds

Dithering, unreachable boxes, crowded branches and cut-off actions count as problems.

- *Dithering* is three or more switches in a row between the same two branches of a priority, at most three
  ticks apart, whichever of their actions run. A short cooldown can cause it, and the timeline hatches it.
  - Passing from one action to another inside either branch neither counts nor ends the spell. An action
    outside both ends it, so a cycle of three branches isn't dithering.
  - Two actions that are steps of a sequence can dither too, but only if one of them is cut short on two of
    its own turns running. The turns that count go from the one that the first switch leaves to the one
    that the last switch leaves.
  - An action that ends and starts again, with no other action in between, hasn't switched. That neither
    counts nor ends a spell, and the three ticks run from one switch to the next. Nor is it a switch when an
    action starts after three or more idle ticks.
  - Each pair has one card, about its first spell. It names the actions if just two start from the first
    switch to the last, and otherwise the branches. Show goes to the spell's start, and selects the higher
    of the two, which is named first.
- A box is *unreachable* if a higher priority can't fail, if two higher ones can't both fail, if the tests
  that open its sequence contradict each other or ensure that a higher priority won't fail, or if it's
  inside such a box. The higher priorities may be at any level above it.
  - It may share its card with its siblings or its group.
  - Effects neither make a box unreachable nor free one.
  - A sequence that has a cooldown and holds an action or a wait counts as one that can fail, so it makes
    nothing below it unreachable. If it holds neither, it never cools down, and the setting changes nothing.
  - Some boxes that can't be reached are missed, such as one that it takes three rivals to hide. So "No
    problems found" doesn't prove that every box can run.
- A branch is *crowded out* if it never ran, though it was ready at some point in your situations, because a
  higher priority always won. That's an observation, and the page never calls it unreachable. What's inside
  a crowded branch isn't reported again, and nor is a branch whose actions are all unreachable.
  - A branch is a child of a priority. It's *ready* on a tick if it would have run an action had every
    higher priority failed, at its own level and at each level above. So any sequence around it must be
    able to get as far as it, and mustn't be cooling down. Grouping a priority's neighbors never hides a
    crowded branch.
  - Its card counts all those ticks, and names each higher priority that won on one, in the tree's order.
    Show goes to the first tick.
- Any other action that never ran is *untried*, unless it's cut off. That isn't a problem: if the wolf always
  comes once the guard has reached the inn, his meal is untried.
- An action is *cut off* on a tick if it would have run without the effects of the action that has just
  finished, but those make a sequence around both, which is under way, fail at a test that it had already
  passed. It's only reported if it would otherwise be untried, and the steps after it stay untried.
  - Only a test that's wired straight to that sequence counts, and only if it would still hold without those
    effects. A sequence that has gone back to an earlier step hasn't passed the later tests.
  - Its one card is about the earliest such tick of the first situation that has one. Show goes there, and
    selects the test.

### Repairs

A repair is only offered if it helps, with the effects that the repaired tree would cause. It may still bring
a different problem, which gets its own card, and some other edit might help where none is offered. No move
takes a branch out of its group, or leaves another box newly called unreachable. Once you've taken a repair,
the focus stays in the report, but on no repair.

- An unreachable box's move has to leave it no longer called unreachable. The tree alone decides that, since
  the situations may never call for the box. So it's offered even if another box then loses every turn: with
  Hunger only ever 0 or 9, Supper moves above Snack, and crowds it out.
- The other repairs are tried on every situation, and every box that ran before still has to run.
  - A crowded branch is moved above the highest rival in its own priority, if there's one there, and has to
    run. So two branches that are only ever ready together get no move.
  - For dithering, committing is tried on the sequences around the actions that start in the card's spell.
    It has to end all dithering between the pair.
  - For a cut-off action, committing is tried on the sequence that its card names. The action has to run.

### Saving and limits

- Work is saved in the browser, and can be downloaded or shared as a link. A file or a link that breaks a
  limit, or a rule for effects or cooldowns, is refused.
- A project has up to 80 boxes, 8 facts and 6 situations of 40 ticks.
- A sequence of dozens of steps is drawn small, even at full zoom.
- The browser keeps one project, which its tabs share, and a change in one tab clears Undo in the others. A
  tab that has slept through a change refuses its next edit, and catches up.
- That project is in the browser's ordinary storage, so a browser that's killed can lose a minute of work. A
  save that can't be read is kept as `project.unread` at the next edit, and isn't recovered.

### Quirks that stay

These are known, and are meant to stay as they are.

- Undo keeps 200 steps, which also limits bringing back work that was replaced.
- A sequence that's turned into a priority forgets that it commits.
- Changing a test's fact resets its comparison and its level.
- The click that closes the browser's own drop-down list can paint, if it lands on a lane.
- Two situations may share a name.

## The code

In site/src, rules/ has plain functions, state/ has the vars, and views/ and village/ draw them. Each promise
is claimed beside the code that it's about, and rules/proofs/ has only lemmas and the definitions that they
need. The page tests share the helpers in testing/, and any test can build a guard by rules/guards.tests and
rules/sketches.tests. A change has to pass these two commands, and the second needs Chromium.

    stet prove --thorough
    stet test --thorough --scripts

The page uses Stet's look, icons, panes, zoomable, data_table, undo, uploads, sortable's dragging, dialog,
toasts, tabs, menus, tooltips and shortcuts. It leaves these parts:

- tree_view and sortable's lists draw rows in one direction, where the board needs wires, with priorities
  going down and sequences across.
- data_table's grid edits cells by typing, where the timeline is a chart to paint on.
- combobox is for searching, and the lists here are short enough for a plain select.
