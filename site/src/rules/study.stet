// Everything that the page works out from a project.
import ./conditions { Condition }
import ./cutoffs { CutOff }
import ./events { has_a_true_log }
import ./neglect { Neglect }
import ./outline
import ./project { Fact, Project }
import ./reach { Reason }
import ./run { Run }
import ./tree { Node, Tree }
import ./turns { Dither, Turn }

// How one situation went.
pub data Trial { run: Run, turns: List<Turn>, dithers: List<Dither> }

// `titles` and `reasons` have an item for each node, and `trials` has one for each situation.
// The actions that `neglect` leaves unexplained are split between `cut_off` and `untried`.
pub data Study {
  tree: Tree,
  titles: List<Text>,
  reasons: List<Reason?>,
  trials: List<Trial>,
  neglect: Neglect,
  cut_off: List<CutOff>,
  untried: List<Size>,
}

// What the study holds against a box, in the words that the box shows.
pub table Verdict | caption: Str {
  unreachable     | "unreachable"
  crowded         | "crowded out"
  cut_off         | "cut off"
}

pub fn of(project: Project) -> Study {
  // The tree that's run is the one that was wired, and it's given the painting of each situation.
  claim outline.is_tree_of(project.outline.rows, result.tree)
  claim result.trials.size == project.situations.size
  claim identical(result.trials.map(it => it.run), play_all(project, result.tree))
  claim every at, situation in project.situations {
    identical(result.trials[at].run, run.play(result.tree, project.facts, situation.worlds()))
  }

  // All the rest is worked out from those, so what's proved of each part holds of the project.
  claim result.tree == project.outline.tree() and result.reasons == reach.unreachable(result.tree)
  claim every it in result.trials {
    has_a_true_log(it.run)
      and it.turns == turns.of(it.run)
      and it.dithers == turns.dithers(result.tree, it.turns)
  }

  claim result.neglect == neglect.find(result.tree, result.reasons, result.trials.map(it => it.run))
  claim result.cut_off == cutoffs.find(
    project,
    result.tree,
    result.trials.map(it => it.run),
    result.neglect.unexplained,
  )
  claim tell_apart(result.tree, result.titles)

  // An action that's cut off is a problem, and so isn't called untried too.
  claim every at: Size {
    is_cut_off = any cut in result.cut_off { cut.action == at }
    result.untried.has(at) == (result.neglect.unexplained.has(at) and not is_cut_off)
  }

  tree = project.outline.tree()
  reasons = reach.unreachable(tree)
  runs = play_all(project, tree)
  neglected = neglect.find(tree, reasons, runs)
  cut_off = cutoffs.find(project, tree, runs, neglected.unexplained)
  Study {
    titles: titles(project, tree),
    trials: runs.map(played => trial(tree, played)),
    untried: neglected.unexplained.filter(at => cut_off.all(cut => cut.action != at)),
    neglect: neglected,
    cut_off,
    tree,
    reasons,
  }
}

// Runs a tree through each of the project's situations.
pub fn play_all(project: Project, tree: Tree) -> List<Run> {
  project.situations.map(situation => run.play(tree, project.facts, situation.worlds()))
}

fn trial(tree: Tree, played: Run) -> Trial {
  proved require has_a_true_log(played)

  taken = turns.of(played)
  Trial { run: played, dithers: turns.dithers(tree, taken), turns: taken }
}

// Whether an action in this node ran in any situation.
pub fn Study.has_run(self, at: Size) -> Bool { @trials.any(it => it.run.lights(at)) }

// A box has at most one, since each search leaves out what the ones before it have found.
pub fn Study.verdict(self, at: Size) -> Verdict? {
  if @reasons[at] is not none { return :unreachable }
  if @neglect.crowded.any(found => found.branch == at) { return :crowded }
  if @cut_off.any(cut => cut.action == at) { :cut_off } else { none }
}

pub fn Trial.interruptions(self) -> List<Turn> {
  @turns.filter(turn => turn.ending == :interrupted)
}

// Of the boxes that share a name, the oldest keeps it and the rest are numbered, so that the report
// can tell them apart. A lower id is an older box, and a move changes no id.
fn titles(project: Project, tree: Tree) -> List<Text> {
  claim tell_apart(tree, result)

  var shown = tree.nodes.map(node => plain_title(project, node)), given = Set<Text>()
  var namesakes = Map<Text, Int>()
  plain_titles = Set.of(shown)
  oldest_first = List.filled_by(tree.count(), at => at).sorted_by(at => tree.nodes[at].id)
  prove every at in 0..tree.count() { oldest_first.has(at) }
  for place, at in oldest_first {
    spec done = oldest_first[..place].filter(it => tree.kind(it) is not :test(_))

    invariant shown.size == tree.count() and every one in done {
      given.has(shown[one]) and every other in done { one == other or shown[one] != shown[other] }
    }

    if tree.kind(at) is :test(_) { continue }
    edit count = namesakes.get_or_insert(shown[at], 0)
    count += 1
    if given.has(shown[at]) { shown[at] = numbered(shown[at], count, given, plain_titles) }
    given.add(shown[at])
  }

  shown
}

fn numbered(plain: Str, least: Int, given: Set<Text>, plain_titles: Set<Text>) -> Text {
  claim not given.has(result)

  var number = least
  loop {
    title = "{plain} {number}"
    if not given.has(title) and not plain_titles.has(title) { return title }
    number += 1
  }
}

// A browser shows a run of spaces as one, so names that differ only in those are the same.
fn plain_title(project: Project, node: Node) -> Text {
  if node.kind is :test(condition) { return question(project.fact(condition.fact), condition) }
  if node.name.is_blank() { node.kind.sort().label } else { node.name.words().list().join(" ") }
}

fn question(fact: Fact, condition: Condition) -> Text {
  match (fact.scale, condition.comparison) {
    (:flag, :at_least) => "{fact.title()}?"
    (:flag, :below) => "Not {fact.title()}?"
    (:gauge, :at_least) => "{fact.title()} ≥ {condition.threshold}?"
    (:gauge, :below) => "{fact.title()} < {condition.threshold}?"
  }
}

// No two groups, actions or waits show the same title.
spec fn tell_apart(tree: Tree, titles: [Text]) -> Bool {
  titles.size == tree.count() and every one in 0..titles.size {
    every other in 0..one {
      tree.kind(one) is :test(_) or tree.kind(other) is :test(_) or titles[one] != titles[other]
    }
  }
}
