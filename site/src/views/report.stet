// The problems in the whole project, and the details of the situation that's on show.
import widgets/tabs
import ../state/playback
import ../state/workshop
import ./problems { Problems }
import ./tables { Interruptions, Totals }

table Part      | label: Str {
  problems      | "Problems"
  interruptions | "Interrupted"
  totals        | "Totals"
}

pub view Report() {
  var chosen = Part.problems

  <section class="report" aria-label="Report">
    <tabs.Tabs
      id="report"
      aria-label="Parts of the report"
      items={Part.all}
      selected={@chosen}
      on.select={@chosen = value}
    >
      view label(item) {
        "{item.label} "
        if count_in(item) is some(count) { <span class="badge">"{count}"</span> }
      }
    </tabs.Tabs>
    <tabs.Panel id="report" class="scroller">
      match @chosen {
        :problems => <Problems/>
        :interruptions => <Interruptions/>
        :totals => <Totals/>
      }
    </tabs.Panel>
  </section>
}

fn count_in(item: Part) -> Int? {
  match item {
    :problems => workshop.problem_count
    :interruptions => playback.trial.interruptions().size
    :totals => none
  }
}
