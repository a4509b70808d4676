import extra/panes { Pane, Panes }
import widgets/dialog
import widgets/toasts
import widgets/tooltips
import ./state/commands
import ./views/board { Board, HeldBox }
import ./views/help { Help }
import ./views/inspector { Inspector }
import ./views/masthead { Masthead }
import ./views/report { Report }
import ./views/timeline { Timeline }
import ./views/toolbox { Toolbox }
import ./village/village { Village }

const columns = [
  Pane { label: "Workbench", least: 560 },
  Pane { label: "Report", size: 360, least: 300, most: 640 },
]

const rows = [Pane { label: "Tree", least: 220 }, Pane { label: "Timeline", size: 290, least: 130 }]

view Page() {
  <div class="studio" on.keydown={commands.press(event)}>
    <Masthead/>
    <main>
      <Panes panes={columns}>
        view pane(index) {
          if index == 0 { <Workbench/> } else { <div class="sidebar"><Village/><Report/></div> }
        }
      </Panes>
    </main>
    if commands.shows_help { <Help/> }
    <HeldBox/>
    <dialog.ConfirmDialog/>
    <tooltips.Tooltips/>
    <toasts.ToastList/>
  </div>
}

view Workbench() {
  <Panes panes={rows} is_stacked>
    view pane(index) {
      if index == 0 { <Editor/> } else { <Timeline/> }
    }
  </Panes>
}

view Editor() {
  <div class="editor">
    <div class="drawing">
      <Toolbox/>
      <div class="canvas"><Board/></div>
    </div>
    <Inspector/>
  </div>
}
