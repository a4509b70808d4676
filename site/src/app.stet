import extra/panes { Pane, Panes }
import widgets/dialog
import widgets/toasts
import widgets/tooltips
import ./state/boxes
import ./state/commands
import ./views/board { Board, HeldBox }
import ./views/help { Help }
import ./views/inspector { Inspector }
import ./views/masthead { Masthead }
import ./views/report { Report }
import ./views/timeline { Timeline }
import ./views/toolbox { Toolbox }
import ./village/village { Village }

const columns = [
  Pane { label: "Workbench", least: 560 },
  Pane { label: "Report", size: 360, least: 300, most: 640 },
]

const rows = [Pane { label: "Tree", least: 220 }, Pane { label: "Timeline", size: 278, least: 130 }]

const narrow_window = "(max-width: 1000px)"

var is_narrow = Window.matches_media(narrow_window)

task follow_window {
  loop {
    await Window.wait_for(["resize"])
    @is_narrow = Window.matches_media(narrow_window)
  }
}

view Page() {
  <div
    class="studio"
    role="presentation"
    on.keydown={commands.press(event)}
    on.focusin={commands.note_focus()}
    on.click={commands.note_focus()}
  >
    <Masthead/>
    <main>
      if @is_narrow { <NarrowLayout/> } else { <WideLayout/> }
    </main>
    if commands.shows_help { <Help/> }
    <HeldBox/>
    <dialog.ConfirmDialog/>
    <tooltips.Tooltips/>
    <toasts.ToastList/>
  </div>
}

view NarrowLayout() {
  <div class="stacked">
    <Village/>
    <Drawing/>
    if boxes.selected is not none { <Inspector/> }
    <Timeline/>
    <Report/>
  </div>
}

view WideLayout() {
  <Panes panes={columns}>
    view pane(index) {
      if index == 0 { <Workbench/> } else { <div class="sidebar"><Village/><Report/></div> }
    }
  </Panes>
}

view Workbench() {
  <Panes panes={rows} is_stacked>
    view pane(index) {
      if index == 0 { <div class="editor"><Drawing/><Inspector/></div> } else { <Timeline/> }
    }
  </Panes>
}

view Drawing() {
  <div class="drawing">
    <Toolbox/>
    <div id="canvas" class="canvas"><Board/></div>
  </div>
}
