import extra/panes { Pane, Panes }
import widgets/toasts
import widgets/tooltips
import ./views/board { Board }
import ./views/inspector { Inspector }
import ./views/timeline { Timeline }
import ./views/toolbox { Toolbox }

const rows = [Pane { label: "Tree", least: 220 }, Pane { label: "Timeline", size: 290, least: 130 }]

view Page() {
  <main style.height="100dvh">
    <Panes panes={rows} is_stacked>
      view pane(index) {
        if index == 0 { <Editor/> } else { <Timeline/> }
      }
    </Panes>
    <tooltips.Tooltips/>
    <toasts.ToastList/>
  </main>
}

view Editor() {
  <div class="editor">
    <div class="drawing">
      <Toolbox/>
      <div class="canvas"><Board/></div>
    </div>
    <Inspector/>
  </div>
}
