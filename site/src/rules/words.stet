// The phrases in which the page describes a tree and its run.
import ./conditions { Level }
import ./effects { Effect }
import ./lanes { Shift }
import ./project { Fact, Project }
import ./reach { Reason }
import ./repairs { Repair }
import ./study { Study, Verdict }
import ./tree { Node }
import ./turns { Turn }

// What a box says under its title. `notes` are the lines under its caption.
pub data SmallPrint { caption: Text, notes: List<Text> = [] }

// A verdict may take the caption's place, so a sequence with a cooldown says in its note whether it
// commits.
pub fn small_print(project: Project, node: Node) -> SmallPrint {
  sort = node.kind.sort().name
  match (node.kind, node.cooldown) {
    (:sequence(true), none) => SmallPrint { caption: "commits" }
    (:sequence(true), some(length)) => SmallPrint {
      caption: sort,
      notes: ["commits, cooldown {length}"],
    }
    (_, some(length)) => SmallPrint { caption: sort, notes: ["cooldown {length}"] }
    (:action(length, _) | :wait(length), _) => SmallPrint {
      caption: length.with_noun("tick", "ticks"),
      notes: node.effects.map(it => effect(project.fact(it.fact), it)),
    }
    else => SmallPrint { caption: sort }
  }
}

// A box's caption gives way to its verdict, or to its progress while it's the running action.
pub fn caption(node: Node, usual: Str, verdict: Verdict?, progress: Int?) -> Text {
  match (verdict, progress, node.kind) {
    (some(found), _, _) => found.caption
    (_, some(done), :action(length, _) | :wait(length)) => "tick {done} of {length}"
    else => usual
  }
}

// An effect, as its box shows it.
fn effect(fact: Fact, shown: Effect) -> Text {
  match shown.verb {
    :raise => "{fact.title()} +{shown.amount}"
    :lower => "{fact.title()} −{shown.amount}"
    :set => "{fact.title()} → {level(fact, shown.amount)}"
  }
}

// Ticks are counted from 1 on the page. `last` is included.
pub fn ticks(first: Size, last: Size) -> Text {
  if first == last { "tick {first + 1}" } else { "ticks {first + 1}–{last + 1}" }
}

pub fn turn(title: Str, taken: Turn) -> Text {
  "{title}, {ticks(taken.start, taken.end - 1)}, {taken.ending.name}"
}

pub fn quoted(title: Str) -> Text { "“{title}”" }

// "A", "A and B", "A, B and C", or "A, B, C and 4 more".
pub fn listed(items: [Text]) -> Text {
  if items.size <= 4 { return listed_in_full(items) }
  "{items[..3].join(", ")} and {items.size - 3} more"
}

fn listed_in_full(items: [Text]) -> Text {
  if items.size <= 1 { return items.join("") }
  "{items[..items.size - 1].join(", ")} and {items[items.size - 1]}"
}

pub fn names(study: Study, nodes: [Size]) -> Text {
  listed_in_full(nodes.map(at => quoted(study.titles[at])))
}

// `group` holds the unreachable node.
pub fn why_unreachable(study: Study, group: Size, reason: Reason) -> Text {
  holder = names(study, [group])
  match reason {
    :behind(rival) =>
      "{names(study, [rival])} comes first and can't fail, so nothing below it is ever tried."
    :covered(first, second) =>
      "{names(study, [first, second].sorted())} come first, and can't both fail on the same tick."
    :shadowed(rival) => "Whenever the tests that open {holder} would pass, {names(study, [rival])} comes first and can't fail."
    :contradicted => "The tests that open {holder} can't all pass at once."
    :inside => "It's inside {holder}, which is unreachable."
  }
}

pub fn repair(study: Study, offered: Repair) -> Text {
  match offered {
    :move(branch, above) => "Move {names(study, [branch])} above {names(study, [above])}"
    :commit(sequence) => "Make {names(study, [sequence])} commit"
  }
}

pub fn level(fact: Fact, reading: Level) -> Text {
  match fact.scale {
    :flag => if reading == 0 { "no" } else { "yes" }
    :gauge => "{reading}"
  }
}

// "2", or "2 (painted as 8)".
pub fn level_and_painting(fact: Fact, reading: Level, painted: Level) -> Text {
  if reading == painted { return level(fact, reading) }
  "{level(fact, reading)} (painted as {level(fact, painted)})"
}

pub fn shift(study: Study, fact: Fact, made: Shift) -> Text {
  (from, to) = (level(fact, made.from), level(fact, made.to))
  "Tick {made.tick + 1}: {names(study, [made.action])} changed {fact.title()} from {from} to {to}"
}
