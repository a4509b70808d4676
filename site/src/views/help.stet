// How a tree runs, what the findings mean, and the shortcuts.
import icons
import widgets/dialog
import widgets/shortcuts
import ../rules/effects { max_effects }
import ../rules/examples { Example }
import ../rules/tree { Sort, max_cooldown }
import ../rules/turns { least_switches, quick_ticks }
import ../state/commands
import ./icon_button { IconButton }
import ./symbols { SortDisc }

pub view Help() {
  <dialog.Dialog class="help" aria-label="How it works" on.close={commands.set_help(false)}>
    <header>
      <h2>"How it works"</h2>
      <IconButton icon={icons.x} label="Close" on.click={commands.set_help(false)}/>
    </header>
    <p>
      "On every tick, the tree is asked from its root what to do. At most one action runs, and one that's interrupted is stopped before the next begins. An interrupted action starts from scratch next time. Facts follow what you paint on the timeline, and the effects of the actions that finish."
    </p>
    <div class="topics">
      <section>
        <h3>"Boxes"</h3>
        for sort in Sort.all {
          <p><SortDisc sort={sort}/> <b>" {sort.label}. "</b> {sort.purpose}</p>
        }
        <p>
          "A sequence doesn't repeat a finished action, but it keeps checking the tests that it has passed, unless it "
          <b>"commits"</b>
          ". A higher priority can interrupt it either way."
        </p>
        <p>
          "A sequence may have a "
          <b>"cooldown"</b>
          " of 1 to {max_cooldown} ticks, which starts on the tick after it succeeds, if it ran an action or a wait. Until that many ticks have gone by, it fails whenever it's tried, and nothing inside it runs."
        </p>
      </section>
      <Effects/>
      <Meanings/>
      <section>
        <h3>"Keys"</h3>
        <shortcuts.Sheet commands={commands.all}/>
      </section>
    </div>
  </dialog.Dialog>
}

view Effects() {
  <section>
    <h3>"Effects"</h3>
    <p>
      "Select an action or a wait to give it up to {max_effects} effects, each on a different fact. An effect raises or lowers a level, or sets any fact. It applies on the tick after the action finishes, so an interrupted action changes nothing."
    </p>
    <p>
      "Every situation starts from what's painted on tick 1. On each later tick, effects apply first, and then a fact moves by as much as its painting does. Each step stops at the ends of the scale. So a yes-or-no fact takes its painted value when that changes."
    </p>
    <p>
      "A lane's bars are the levels that the tree is given. Your painting is outlined wherever it differs, and a diamond marks each change that an effect made. The brush and the level field edit only the painting."
    </p>
    <p>"To see them at work, start from “{Example.effects.label}”."</p>
  </section>
}

view Meanings() {
  <section>
    <h3>"Findings"</h3>
    <p>
      <b>"Unreachable. "</b> "The tree alone proves that no situation could ever reach the box."
    </p>
    <p>
      <b>"Crowded out. "</b>
      "In your situations, a higher priority won whenever the branch was ready. That isn't a proof. The winner may be outside the branch's own group."
    </p>
    <p>
      <b>"Cut off. "</b>
      "An action never ran, because an earlier step's effects made their sequence fail at a test that it had passed. Winning the fight ends the danger, so the bell is never rung. Making the sequence commit usually mends it."
    </p>
    <p>
      <b>"Dithering. "</b>
      "Two branches of a priority swap at least {least_switches} times in a row, with at most {quick_ticks} ticks between swaps, whichever of their actions run. Going on to another action in the same branch isn't a swap, and nor is starting one again. Two steps of a sequence only dither if one of them is cut short on two of its turns running. Dithering is striped on the timeline."
    </p>
    <p>
      <b>"Interrupted. "</b>
      "An action was cut short, which is often just what you want. It has a red edge on the timeline."
    </p>
  </section>
}
