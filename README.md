# Creature Behavior Tree Studio

A behavior tree editor for game modders. It runs a creature through scripted situations, lights the
running branch on every tick, and finds the branches that never get a turn. It opens on a village
guard who has four bugs.

It's a web page with no server, written in Stet. Stet's pages are experimental, and this one has only
been tried in Chromium.

    stet run --watch                # serves it, and needs Node 22.15 or later
    stet prove --thorough
    stet test --thorough --scripts  # needs Chromium

## Using it

- **Press Play,** or drag along the ruler. The guard acts out each tick in the village.
- **Click a box** to read why it did or didn't run on this tick, and to change it.
- **Drag boxes** to rewire them. Priorities go down, and sequences go across. With a finger or the
  keyboard, use the selected box's arrows and its "Wired to" field.
- **Paint the facts** on the timeline. A dashed line is a level that the tree tests.
- **Read the report.** Show takes you to a problem, and many come with a repair.

Work is saved in the browser, and can be downloaded or shared as a link. Help lists the keys.

## How a tree runs

The brief leaves these open, so they're this page's choices.

- Every tick starts from the root, so a higher priority can always interrupt.
- An action takes 1 to 12 ticks, can't fail, and starts over if it's interrupted. A wait counts as an
  action. Only the timeline changes facts.
- A sequence doesn't repeat a child that took time. It checks its earlier tests again on every tick,
  unless it's set to *commit*. If it loses its turn between two actions, it starts over, but no
  action is reported as interrupted.
- *Dithering* is three or more switches in a row between the same two actions, at most three ticks
  apart. Two steps of a sequence that always finish don't count, and nor does a cycle of three.
  - An action that ends and starts again, with no other action in between, hasn't switched. That
    neither counts nor ends a spell, and the three ticks run from one switch to the next. Nor is it a
    switch when an action starts after three or more idle ticks.
  - The timeline's hatching, and the check that committing stops a spell, follow the same rule.
- A box is *unreachable* if a higher priority can't fail, if two higher ones can't both fail, if the
  tests that open its sequence contradict each other or ensure that a higher priority won't fail, or
  if it's inside such a box. Some boxes that can't be reached are missed.
- A branch is *crowded out* if it was ready at some point in your situations, and a higher priority
  always won. That's an observation, and the page never calls it unreachable. What's inside a crowded
  branch isn't reported again.
  - A branch is a child of a priority. It's *ready* on a tick if it would have run an action had every
    higher priority failed, at its own level and at each level above. So any sequence around it must
    be able to get as far as it, and grouping a priority's neighbors never hides a crowded branch.
  - Its card counts all those ticks and names each higher priority that won on one, in the tree's
    order. Show goes to the first.
  - Its repair moves it above the highest rival in its own priority. There's none if no rival is
    there, or if the move would make another box unreachable.
- A project has up to 80 boxes, 8 facts and 6 situations of 40 ticks. The browser keeps one project,
  which its tabs share, and a change in one tab clears Undo in the others.

## What's proved

These hold for every tree and every timeline, whenever the code returns an answer. The claims are in
site/src/rules, on `play` in run.stet and on `unreachable_nodes_never_run` in reach.stet.

- **At most one action runs on any tick.**
- **An interrupted action is stopped before another begins.** A run's log has a stop for every
  interruption and for nothing else. Its starts and ends alternate, in the order of time.
- **A sequence never advances past a failed child.** It fails too, and its later children are skipped.
- **A box that the analysis calls unreachable is skipped on every tick of every timeline.** The
  analysis is given only the tree. That it finds any such boxes is only tested.

They rest on laws.stet, which says what a tick means, and which each tick is proved to obey. The laws
also say when a box has to be tried, so an engine that did nothing wouldn't pass.

## What's only tested

- How long an action runs, and which children a sequence remembers. Runs are compared with a separate
  recursive interpreter on generated trees.
- How a test compares a level, and how a project becomes the tree and the timeline that are run.
- Crowding. On generated trees, it's compared with runs in which the higher priorities are made to
  fail, and grouping any of a priority's neighbors has to leave each crowded branch reported.
- Dithering. On generated trees, it's compared with the switches that are read from each tick.
- The totals, the repairs, and which box an explanation blames.
- Editing, Undo, layout, saving, links, and that the page shows what the rules worked out.
- That nothing panics.

A project's shape and limits are checked on every edit, and when a save, a file or a link is read.

## The code

In site/src, rules/ has plain functions, state/ has the vars, and views/ and village/ draw them.

The page uses Stet's look, icons, panes, zoomable, data_table, undo, uploads, sortable's dragging,
dialog, toasts, tabs, menus, tooltips and shortcuts. It leaves these parts:

- tree_view and sortable's lists draw rows in one direction, where the board needs wires, with
  priorities going down and sequences across.
- data_table's grid edits cells by typing, where the timeline is a chart to paint on.
- combobox is for searching, and the lists here are short enough for a plain select.
