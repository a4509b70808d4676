// How a tree runs, what the findings mean, and the shortcuts.
import icons
import widgets/dialog
import widgets/shortcuts
import ../rules/tree { Sort }
import ../rules/turns { least_switches, quick_ticks }
import ../state/commands
import ./icon_button { IconButton }
import ./symbols { SortDisc }

pub view Help() {
  <dialog.Dialog class="help" aria-label="How it works" on.close={commands.set_help(false)}>
    <header>
      <h2>"How it works"</h2>
      <IconButton icon={icons.x} label="Close" on.click={commands.set_help(false)}/>
    </header>
    <p>
      "On every tick, the tree is asked from its root what to do. At most one action runs, and one that's interrupted is stopped before the next begins. An interrupted action starts from scratch next time. Only the timeline changes facts, so eating doesn't lower hunger unless you paint that."
    </p>
    <div class="topics">
      <section>
        <h3>"Boxes"</h3>
        for sort in Sort.all {
          <p><SortDisc sort={sort}/> <b>" {sort.label}. "</b> {sort.purpose}</p>
        }
        <p>
          "A sequence doesn't repeat a finished action, but it keeps checking the tests that it has passed, unless it "
          <b>"commits"</b>
          ". A higher priority can interrupt it either way."
        </p>
      </section>
      <Meanings/>
      <section>
        <h3>"Keys"</h3>
        <shortcuts.Sheet commands={commands.all}/>
      </section>
    </div>
  </dialog.Dialog>
}

view Meanings() {
  <section>
    <h3>"Findings"</h3>
    <p>
      <b>"Unreachable. "</b> "The tree alone proves that no situation could ever reach the box."
    </p>
    <p>
      <b>"Crowded out. "</b>
      "In your situations, a higher priority won whenever the branch was ready. That isn't a proof. The winner may be outside the branch's own group."
    </p>
    <p>
      <b>"Dithering. "</b>
      "Two branches of a priority swap at least {least_switches} times in a row, with at most {quick_ticks} ticks between swaps, whichever of their actions run. Going on to another action in the same branch isn't a swap, and nor is starting one again. Two steps of a sequence only dither if one of them is cut short on two of its turns running. Dithering is striped on the timeline."
    </p>
    <p>
      <b>"Interrupted. "</b>
      "An action was cut short, which is often just what you want. It has a red edge on the timeline."
    </p>
  </section>
}
