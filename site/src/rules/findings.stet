// The report on a project, in words that a newcomer can act on.
import ./cutoffs { CutOff }
import ./neglect { Crowded }
import ./project { Project }
import ./reach { Reason }
import ./repairs { Repair, outcome }
import ./sightings { Sighting }
import ./study { Study }
import ./turns { Dither }
import ./words { names, quoted }

// A topic that isn't a problem is only worth knowing about.
pub table Topic | label: Str    | is_problem: Bool {
  dithering     | "Dithering"   | true
  unreachable   | "Unreachable" | true
  crowded       | "Crowded out" | true
  cut_off       | "Cut off"     | true
  idle          | "Idle"        | false
  untried       | "Untried"     | false
}

claim every topic: Topic {
  topic.is_problem == (topic is :dithering | :unreachable | :crowded | :cut_off)
}

// `node` is the box to look at, and `sighting` is when to look, if that matters.
pub data Finding {
  topic: Topic,
  subject: Text,
  detail: Text,
  node: Size,
  sighting: Sighting? = none,
  repair: Repair? = none,
}

pub fn of(project: Project, study: Study) -> List<Finding> {
  // Every problem's card is about one that the study found, and any repair on it ends that one.
  claim every card in result { is_backed(project, study, card) }

  // Every problem that the study found has a card, so "No problems found" hides none.
  claim has_every_spell(study, result)
  claim every at in 0..study.reasons.size { has_unreachable(study, result, at) }
  claim every found in study.neglect.crowded {
    any card in result { card.topic == :crowded and card.node == found.branch }
  }

  claim every cut in study.cut_off {
    any card in result {
      card.topic == :cut_off and reports_cut(project, study, card, cut)
    }
  }

  dithering(project, study)
    + unreachable(project, study)
    + study.neglect.crowded.map(found => crowded(project, study, found))
    + study.cut_off.map(cut => cut_off(project, study, cut))
    + idle(project, study)
    + untried(study)
}

// One finding for each pair of rivals, about its first spell.
fn dithering(project: Project, study: Study) -> List<Finding> {
  claim every card in result { is_backed(project, study, card) }
  claim has_every_spell(study, result)

  spells_by_pair(study).values().map(spells => dithering_pair(project, study, spells))
}

// Each spell comes with its situation.
fn spells_by_pair(study: Study) -> Map<(Size, Size), List<(Size, Dither)>> {
  claim every pair, all in result { opens_with_a_spell(study, all) and all[0].1.pair() == pair }
  claim every trial in study.trials {
    every dither in trial.dithers { result.has(dither.pair()) }
  }

  var spells = Map<(Size, Size), List<(Size, Dither)>>()
  for situation, trial in study.trials {
    for dither in trial.dithers {
      spells.get_or_insert(dither.pair(), []).push((situation, dither))
    }
  }

  spells
}

fn dithering_pair(project: Project, study: Study, all: [(Size, Dither)]) -> Finding {
  proved require opens_with_a_spell(study, all)
  claim is_backed(project, study, result) and shows_pair(study, result, all[0].1.pair())

  (situation, dither) = all[0]
  (higher, lower) = named_in(dither)
  when =
    "{words.ticks(dither.start, dither.last)} of {quoted(project.situations[situation].title())}"
  again = if all.size > 1 {
    " It happens {(all.size - 1).with_noun("more time", "more times")}."
  } else {
    ""
  }

  Finding {
    topic: :dithering,
    subject: "{study.titles[higher]} ⇄ {study.titles[lower]}",
    detail: "They swap {dither.switches} times on {when}.{again}",
    node: higher,
    sighting: Sighting { situation, tick: dither.start },
    repair: repairs.for_dithering(project, study, situation, dither),
  }
}

// A spell goes by its actions if it has just two, and otherwise by its branches.
fn named_in(dither: Dither) -> (Size, Size) {
  if dither.actions is [higher, lower] { (higher, lower) } else { dither.pair() }
}

// One finding for the children of a group that are unreachable for the same reason.
fn unreachable(project: Project, study: Study) -> List<Finding> {
  claim every card in result { is_backed(project, study, card) }
  claim every at in 0..study.reasons.size { has_unreachable(study, result, at) }

  var found = List<Finding>()
  for at, verdict in study.reasons {
    invariant every done in 0..at { has_unreachable(study, found, done) }

    (some(reason), some(group)) = (verdict, study.tree.parent(at)) else continue
    hidden = study.tree.children(group).filter(sibling => study.reasons[sibling] == reason)
    if reason == :inside or hidden[0] != at { continue }
    found.push(Finding {
      topic: :unreachable,
      subject: words.listed(hidden.map(sibling => study.titles[sibling])),
      detail: words.why_unreachable(study, group, reason),
      node: at,
      repair: match reason {
        :behind(rival) => way_out(project, study, at, at, [rival])
        :covered(first, second) => way_out(project, study, at, at, [first, second].sorted())
        :shadowed(rival) => way_out(project, study, at, group, [rival])
        :contradicted | :inside => none
      },
    })
  }

  found
}

fn way_out(project: Project, study: Study, hidden: Size, branch: Size, rivals: [Size]) -> Repair? {
  repairs.for_unreachable(project, study, hidden, branch, try rival_to_pass(study, branch, rivals))
}

// A repair never takes a branch out of its group, so it can only pass a rival that's in there.
fn rival_to_pass(study: Study, branch: Size, rivals: [Size]) -> Size? {
  rivals.first_where(rival => study.tree.parent(rival) == study.tree.parent(branch))
}

fn crowded(project: Project, study: Study, found: Crowded) -> Finding {
  claim result.topic == :crowded and reports_crowding(project, study, result, found)

  // The move past the highest rival in the branch's own priority is offered whenever it helps.
  claim every place, rival in found.rivals {
    if is_first_sibling(study, found, place)
        and outcome(project, :move(found.branch, rival)) returns next {
      (result.repair == Repair.move(found.branch, rival))
        == repairs.mends_crowded(study, next, found.branch)
    }
  }

  ready = found.ticks_ready.with_noun("tick", "ticks")
  Finding {
    topic: :crowded,
    subject: study.titles[found.branch],
    detail: "It's ready on {ready}, and always loses to {names(study, found.rivals)}. Another situation might let it run.",
    node: found.branch,
    sighting: found.sighting,
    repair: if rival_to_pass(study, found.branch, found.rivals) is some(above) {
      repairs.for_crowded(project, study, found.branch, above)
    } else {
      none
    },
  }
}

fn cut_off(project: Project, study: Study, cut: CutOff) -> Finding {
  claim result.topic == :cut_off and reports_cut(project, study, result, cut)

  Sighting { situation, tick } = cut.sighting
  when = "{words.ticks(tick, tick)} of {quoted(project.situations[situation].title())}"
  cause = "{names(study, [cut.culprit])} makes {names(study, [cut.test])} fail on {when}"
  Finding {
    topic: :cut_off,
    subject: study.titles[cut.action],
    detail: "{cause}, so {names(study, [cut.sequence])} never gets this far.",
    node: cut.test,
    sighting: cut.sighting,
    repair: repairs.for_cut_off(project, study, cut.sequence, cut.action),
  }
}

fn idle(project: Project, study: Study) -> List<Finding> {
  claim every card in result { card.topic == :idle and card.repair is none }

  var found = List<Finding>()
  for situation, trial in study.trials {
    first = trial.run.ticks.find_where(tick => tick.action is none) else continue
    count = trial.run.ticks.count(tick => tick.action is none)
    found.push(Finding {
      topic: :idle,
      subject: project.situations[situation].title(),
      detail: "No action runs on {count.with_noun("tick", "ticks")}, so the creature just stands there.",
      node: 0,
      sighting: Sighting { situation, tick: first },
    })
  }

  found
}

fn untried(study: Study) -> List<Finding> {
  claim every card in result { card.topic == :untried and card.repair is none }

  node = study.untried.first() else return []
  subject = words.listed(study.untried.map(at => study.titles[at]))
  [Finding { topic: :untried, subject, detail: "None of your situations gets this far.", node }]
}

spec fn is_backed(project: Project, study: Study, card: Finding) -> Bool {
  match card.topic {
    :dithering => any situation, trial in study.trials {
      any dither in trial.dithers {
        shows_spell(card, situation, dither)
          and if card.repair is some(repair) {
            if outcome(project, repair) returns next {
              repairs.mends_dithering(study, next, dither)
            }
          }
      }
    }
    :unreachable => card.node < study.reasons.size
      and study.reasons[card.node] is not none
      and if card.repair is some(repair) {
        if outcome(project, repair) returns next {
          repairs.mends_unreachable(study, next, card.node)
        }
      }
    :crowded => any found in study.neglect.crowded { reports_crowding(project, study, card, found) }
    :cut_off => any cut in study.cut_off { reports_cut(project, study, card, cut) }
    :idle | :untried => card.repair is none
  }
}

spec fn reports_crowding(project: Project, study: Study, card: Finding, found: Crowded) -> Bool {
  card.node == found.branch
    and card.sighting == found.sighting
    and if card.repair is some(repair) {
      if outcome(project, repair) returns next { repairs.mends_crowded(study, next, card.node) }
    }
}

// Show goes to the test, and committing is offered just if it helps.
spec fn reports_cut(project: Project, study: Study, card: Finding, cut: CutOff) -> Bool {
  card.node == cut.test
    and card.sighting == cut.sighting
    and (card.repair is none or card.repair == Repair.commit(cut.sequence))
    and if outcome(project, :commit(cut.sequence)) returns next {
      (card.repair is not none) == repairs.mends_cut_off(study, next, cut.action)
    }
}

spec fn is_first_sibling(study: Study, found: Crowded, place: Size) -> Bool {
  require place < found.rivals.size

  group = study.tree.nodes.get(found.branch)?.parent
  every at in 0..=place {
    (study.tree.nodes.get(found.rivals[at])?.parent == group) == (at == place)
  }
}

spec fn shows_spell(card: Finding, situation: Size, dither: Dither) -> Bool {
  card.topic == :dithering
    and card.node == (if dither.actions.size == 2 { dither.actions[0] } else { dither.pair().0 })
    and card.sighting == Sighting { situation, tick: dither.start }
}

spec fn shows_pair(study: Study, card: Finding, pair: (Size, Size)) -> Bool {
  any situation, trial in study.trials {
    any dither in trial.dithers {
      dither.pair() == pair and shows_spell(card, situation, dither)
    }
  }
}

spec fn has_every_spell(study: Study, cards: [Finding]) -> Bool {
  every trial in study.trials {
    every dither in trial.dithers {
      any card in cards { shows_pair(study, card, dither.pair()) }
    }
  }
}

spec fn opens_with_a_spell(study: Study, spells: [(Size, Dither)]) -> Bool {
  (situation, dither) = spells.first() else return false
  situation < study.trials.size and study.trials[situation].dithers.has(dither)
}

// A box that's unreachable for a reason of its own has a card, which it may share with its
// siblings.
spec fn has_unreachable(study: Study, cards: [Finding], at: Size) -> Bool {
  require at < study.reasons.size

  if at < study.tree.count()
      and study.tree.parent(at) is not none
      and study.reasons[at] is some(reason)
      and reason != :inside {
    any card in cards {
      card.topic == :unreachable
        and card.node <= at
        and study.tree.parent(card.node) == study.tree.parent(at)
        and study.reasons[card.node] == reason
    }
  }
}
