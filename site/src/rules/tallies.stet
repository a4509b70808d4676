// The rows of the report's tables.
import fields
import ./study { Study, Trial }

// `tick` is counted from 1, as it's shown.
pub data Interruption { tick: Int, stopped: Text, successor: Text }
pub Interruption is fields.Fields

pub data Total { node: Int, title: Text, ticks: Int, finished: Int, interrupted: Int }
pub Total is fields.Fields

pub fn interruptions(study: Study, trial: Trial) -> List<Interruption> {
  trial.interruptions().map(turn => Interruption {
    tick: turn.end + 1,
    stopped: study.titles[turn.action],
    successor: if trial.run.ticks[turn.end].action is some(next) {
      study.titles[next]
    } else {
      "(nothing)"
    },
  })
}

pub fn totals(study: Study, trial: Trial) -> List<Total> {
  var rows = List<Total>()
  for node, title in study.titles {
    if not study.tree.kind(node).takes_time() { continue }
    taken = trial.turns.filter(turn => turn.action == node)
    rows.push(Total {
      node,
      title,
      ticks: taken.sum(turn => turn.end - turn.start),
      finished: taken.count(turn => turn.ending == :finished),
      interrupted: taken.count(turn => turn.ending == :interrupted),
    })
  }

  rows
}
