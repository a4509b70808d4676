import extra/panes { Pane, Panes }
import widgets/tooltips
import ./views/board { Board }
import ./views/timeline { Timeline }

const rows = [Pane { label: "Tree", least: 220 }, Pane { label: "Timeline", size: 290, least: 130 }]

view Page() {
  <main style.height="100dvh">
    <Panes panes={rows} is_stacked>
      view pane(index) {
        if index == 0 { <Board/> } else { <Timeline/> }
      }
    </Panes>
    <tooltips.Tooltips/>
  </main>
}
