import random
import ./guards { drawn_guard }

test "the tables agree with the boxes' lights" (seed: u32) {
  var dice = random.new(seed)
  analysis = study.of(drawn_guard(edit dice))
  trial = analysis.trials[0]
  ticks = trial.run.ticks
  var stops = List<Interruption>(), sums = List<Total>()
  for node, title in analysis.titles {
    if not analysis.tree.kind(node).takes_time() { continue }
    var sum = Total { node, title, ticks: 0, finished: 0, interrupted: 0 }
    for now, tick in ticks {
      if tick.statuses[node] == :finished { sum.finished += 1 }
      if tick.statuses[node].is_busy() {
        sum.ticks += 1
      } else if now > 0 and ticks[now - 1].statuses[node] == :running {
        sum.interrupted += 1
        successor = tick.action.map(next => analysis.titles[next]) else "(nothing)"
        stops.push(Interruption { tick: now + 1, stopped: title, successor })
      }
    }

    sums.push(sum)
  }

  expect totals(analysis, trial) == sums
  expect interruptions(analysis, trial) == stops.sorted_by(stop => stop.tick)
}
