// The report on a project, in words that a newcomer can act on.
import ./neglect { Crowded }
import ./project { Project }
import ./reach { Reason }
import ./repairs { Repair }
import ./study { Study }
import ./turns { Dither }
import ./words { names, quoted }

// A topic that isn't a problem is only worth knowing about.
pub table Topic | label: Str    | is_problem: Bool {
  dithering     | "Dithering"   | true
  unreachable   | "Unreachable" | true
  crowded       | "Crowded out" | true
  idle          | "Idle"        | false
  untried       | "Untried"     | false
}

pub data Sighting { situation: Size, tick: Size }

// `node` is the box to look at, and `sighting` is when to look, if that matters.
pub data Finding {
  topic: Topic,
  subject: Text,
  detail: Text,
  node: Size,
  sighting: Sighting? = none,
  repair: Repair? = none,
}

pub fn of(project: Project, study: Study) -> List<Finding> {
  dithering(project, study)
    + unreachable(project, study)
    + study.neglect.crowded.map(found => crowded(project, study, found))
    + idle(project, study)
    + untried(study)
}

// One finding for each pair of actions, about its first spell.
fn dithering(project: Project, study: Study) -> List<Finding> {
  var spells = Map<(Size, Size), List<(Size, Dither)>>()
  for situation, trial in study.trials {
    for dither in trial.dithers {
      spells.get_or_insert(dither.pair(), []).push((situation, dither))
    }
  }

  spells.values().map(all => {
    (situation, dither) = all[0]
    (higher, lower) = dither.pair()
    when =
      "{words.ticks(dither.start, dither.last)} of {quoted(project.situations[situation].title())}"
    again = if all.size > 1 {
      " It happens {(all.size - 1).with_noun("more time", "more times")}."
    } else {
      ""
    }

    Finding {
      topic: :dithering,
      subject: "{study.titles[higher]} ⇄ {study.titles[lower]}",
      detail: "They swap {dither.switches} times on {when}.{again}",
      node: higher,
      sighting: Sighting { situation, tick: dither.start },
      repair: repairs.steady(project, study.tree, situation, dither),
    }
  })
}

// One finding for the children of a group that are unreachable for the same reason.
fn unreachable(project: Project, study: Study) -> List<Finding> {
  var found = List<Finding>()
  for at, verdict in study.reasons {
    (some(reason), some(group)) = (verdict, study.tree.parent(at)) else continue
    hidden = study.tree.children(group).filter(sibling => study.reasons[sibling] == reason)
    if reason == :inside or hidden[0] != at { continue }
    found.push(Finding {
      topic: :unreachable,
      subject: words.listed(hidden.map(sibling => study.titles[sibling])),
      detail: words.why_unreachable(study, group, reason),
      node: at,
      repair: match reason {
        :behind(rival) => repairs.free(project, study, at, at, rival)
        :covered(first, second) => repairs.free(project, study, at, at, min(first, second))
        :shadowed(rival) => repairs.free(project, study, at, group, rival)
        :contradicted | :inside => none
      },
    })
  }

  found
}

fn crowded(project: Project, study: Study, found: Crowded) -> Finding {
  ready = found.ticks_ready.with_noun("tick", "ticks")

  // A repair never takes a branch out of its group, so it can only pass a rival that's in there.
  group = study.tree.parent(found.branch)
  sibling = found.rivals.first_where(rival => study.tree.parent(rival) == group)
  Finding {
    topic: :crowded,
    subject: study.titles[found.branch],
    detail: "It's ready on {ready}, and always loses to {names(study, found.rivals)}. Another situation might let it run.",
    node: found.branch,
    sighting: Sighting { situation: found.situation, tick: found.tick },
    repair: if sibling is some(above) {
      repairs.make_room(project, study, found.branch, above)
    } else {
      none
    },
  }
}

fn idle(project: Project, study: Study) -> List<Finding> {
  var found = List<Finding>()
  for situation, trial in study.trials {
    first = trial.run.ticks.find_where(tick => tick.action is none) else continue
    count = trial.run.ticks.count(tick => tick.action is none)
    found.push(Finding {
      topic: :idle,
      subject: project.situations[situation].title(),
      detail: "No action runs on {count.with_noun("tick", "ticks")}, so the creature just stands there.",
      node: 0,
      sighting: Sighting { situation, tick: first },
    })
  }

  found
}

fn untried(study: Study) -> List<Finding> {
  node = study.neglect.untried.first() else return []
  subject = words.listed(study.neglect.untried.map(at => study.titles[at]))
  [Finding { topic: :untried, subject, detail: "None of your situations gets this far.", node }]
}
