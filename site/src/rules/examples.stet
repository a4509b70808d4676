// The projects that a member can start from.
import ./conditions { Condition, FactId, Level, Threshold }
import ./effects { Effect }
import ./outline { Outline, Row }
import ./project { Fact, Project, Situation }
import ./tree { Kind }

pub table Example | label: Str {
  guard           | "The village guard, with four bugs"
  mended          | "The village guard, mended"
  effects         | "The village guard, with effects"
  blank           | "A blank creature"
}

pub fn Example.project(self) -> Project {
  match self {
    :guard => guard_with([defend(commits: false), snack(), supper(), greet(), rounds(), bedtime()])
    :mended => guard_with([defend(commits: true), greet(), supper(), snack(), bedtime(), rounds()])
    :effects => guard_with_effects()
    :blank => Project {
      outline: priority_of("My creature", []),
      facts,
      situations: [Situation { name: "A quiet day" }],
    }
  }
}

const wolf = 1
const hunger = 2
const trader = 3
const night = 4

const facts: List<Fact> = [
  Fact { id: wolf, name: "Danger", scale: :gauge, scenery: :wolf },
  Fact { id: hunger, name: "Hunger", scale: :gauge, scenery: :hunger },
  Fact { id: trader, name: "Trader here", scale: :flag, scenery: :visitor },
  Fact { id: night, name: "Night", scale: :flag, scenery: :night },
]

fn guard_with(branches: [Branch]) -> Project {
  situations: List<Situation> = [
    situation("Wolf at the fence", [
      (wolf, "0001234565656565543210000003689999974100"),
      (hunger, "0000000000111111111122222222222333333333"),
    ]),
    situation("Market day", [
      (hunger, "1122233344445555666677889999992222222333"),
      (trader, "0000000000001111110000000000000000000000"),
    ]),
    situation("A long night", [
      (wolf, "0000000000000000001358888888520000000000"),
      (night, "0000000011111111111111111111111111110000"),
    ]),
  ]

  Project { outline: priority_of("Village guard", branches), facts, situations }
}

// The painting brings the wolf and the trader, and it's his own actions that send them away.
fn guard_with_effects() -> Project {
  var outline =
    priority_of("Village guard", [defend(commits: true), greet(), snack(), bedtime(), rounds()])
  for (name, effect) in results {
    at = outline.rows.find_where(row => row.name == name) else panic("the guard has this action")
    outline.rows[at].effects = [effect]
  }

  situations: List<Situation> = [
    situation("A busy day", [
      (wolf, "0000000000000000135888888888888888888888"),
      (hunger, "7777777777777777777777777777777777777777"),
      (trader, "0000000000001111111111111111111111111111"),
    ]),
    situation("A hungry night", [
      (hunger, "2222222222333333333344444444445555555555"),
      (night, "0000000000001111111111111111111111110000"),
    ]),
  ]

  Project { outline, facts, situations }
}

const results: List<(Text, Effect)> = [
  ("Fight the wolf", Effect { fact: wolf, verb: :set, amount: 0 }),
  ("Greet trader", Effect { fact: trader, verb: :set, amount: 0 }),
  ("Eat an apple", Effect { fact: hunger, verb: :lower, amount: 3 }),
  ("Patrol", Effect { fact: hunger, verb: :raise, amount: 2 }),
]

// A sequence, with the name and the kind of each of its children.
data Branch { name: Text, commits: Bool = false, steps: List<(Text, Kind)> }

fn defend(commits: Bool = false) -> Branch {
  Branch {
    name: "Defend",
    commits,
    steps: [
      at_least(wolf, 6),
      ("Fight the wolf", :action(5, :fight)),
      ("Ring the bell", :action(2, :ring)),
    ],
  }
}

fn snack() -> Branch {
  Branch { name: "Snack", steps: [at_least(hunger, 4), ("Eat an apple", :action(2, :snack))] }
}

fn supper() -> Branch {
  Branch {
    name: "Supper",
    steps: [
      at_least(hunger, 8),
      ("Go to the inn", :action(2, :walk)),
      ("Eat stew", :action(4, :dine)),
    ],
  }
}

fn greet() -> Branch {
  Branch { name: "Welcome", steps: [at_least(trader, 1), ("Greet trader", :action(3, :talk))] }
}

fn rounds() -> Branch {
  Branch { name: "Rounds", steps: [("Patrol", :action(6, :patrol)), ("", :wait(2))] }
}

fn bedtime() -> Branch {
  Branch { name: "Bedtime", steps: [at_least(night, 1), ("Sleep", :action(8, :sleep))] }
}

fn at_least(fact: FactId, threshold: Threshold) -> (Text, Kind) {
  ("", :test(Condition { fact, comparison: :at_least, threshold }))
}

fn priority_of(name: Str, branches: [Branch]) -> Outline {
  var rows: List<Row> = [Row { id: 0, depth: 0, name, kind: :priority }]
  for branch in branches {
    rows.push(Row { id: rows.size, depth: 1, name: branch.name, kind: :sequence(branch.commits) })
    for (step, kind) in branch.steps {
      rows.push(Row { id: rows.size, depth: 2, name: step, kind })
    }
  }

  Outline { rows }
}

// Each track has a digit for each tick.
fn situation(name: Str, tracks: [(FactId, Str)]) -> Situation {
  var made = Situation { name }
  for (fact, digits) in tracks {
    made.tracks[fact] = digits.bytes.map(digit => Level(Int(digit - '0')))
  }

  made
}
