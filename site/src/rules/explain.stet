// Says why a box did what it did on one tick.
import ./conditions { Condition }
import ./project { Project }
import ./study { Study }
import ./tick { Tick }
import ./words { names }

pub fn why(project: Project, study: Study, situation: Size, now: Size, at: Size) -> Text {
  if study.reasons[at] is some(reason) {
    return "Unreachable. {words.why_unreachable(study, group_of(study, at), reason)}"
  }

  trial = study.trials[situation]
  tick = trial.run.ticks[now]
  if tick.statuses[at] == :remembered { return "It's already done, and its sequence has moved on." }
  if tick.statuses[at] == :skipped {
    was_stopped = trial.interruptions().any(turn => turn.action == at and turn.end == now)
    return "{if was_stopped { "Interrupted" } else { "Not tried" }}, because {why_skipped(study, tick, at)}."
  }

  if tick.is_cooling(at) and study.tree.nodes[at].cooldown is some(length) {
    return "Fails, because it's cooling down (tick {tick.cooling[at]} of {length})."
  }

  match study.tree.kind(at) {
    :test(condition) => {
      verdict = if tick.statuses[at] == :failed { "Fails" } else { "Passes" }
      "{verdict}, because {reading(project, situation, now, tick, condition)}."
    }
    :action(length, _) | :wait(length) => match length - tick.progress {
      0 => "Running, and finishes on this tick."
      left => "Running, with {left.with_noun("more tick", "more ticks")} to go."
    }
    :priority | :sequence(_) => why_group(study, tick, at)
  }
}

fn reading(project: Project, situation: Size, now: Size, tick: Tick, condition: Condition) -> Text {
  fact = project.fact(condition.fact)
  painted = project.situations[situation].track(fact.id)[now]
  "{fact.title()} is {words.level_and_painting(fact, tick.world.level(fact.id), painted)}"
}

fn why_skipped(study: Study, tick: Tick, at: Size) -> Text {
  group = group_of(study, at)
  if tick.statuses[group] == :remembered { return "{names(study, [group])} is already done" }
  if tick.statuses[group] == :failed and tick.is_cooling(group) {
    return "{names(study, [group])} is cooling down"
  }

  last = last_tried(study, tick, group) else return why_skipped(study, tick, group)
  match (study.tree.kind(group), tick.statuses[last]) {
    (:priority, _) => "{names(study, [last])} has a higher priority"
    (_, :failed) => "{names(study, [last])} failed before it"
    else => "it's still the turn of {names(study, [last])}"
  }
}

fn why_group(study: Study, tick: Tick, group: Size) -> Text {
  child = last_tried(study, tick, group).map(last => names(study, [last]))
  match (study.tree.kind(group), tick.statuses[group], child) {
    (:priority, _, none) => "Fails, because it has nothing to try."
    (_, _, none) => "Passes, because it has nothing to do."
    (:priority, :failed, _) => "Fails, because all of its children failed."
    (:priority, _, some(name)) => "Takes {name}, its first child that doesn't fail."
    (_, :failed, some(name)) => "Fails at {name}, and goes no further."
    (_, :passed | :concluded, _) => "Passes, with no action left to run."
    (_, _, some(name)) => "Running, and has got to {name}."
  }
}

fn last_tried(study: Study, tick: Tick, group: Size) -> Size? {
  study.tree.children(group).last_where(child => tick.statuses[child] != :skipped)
}

fn group_of(study: Study, at: Size) -> Size {
  study.tree.parent(at) else panic("the root is reached on every tick")
}
