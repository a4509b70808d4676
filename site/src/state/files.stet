// The ways in which a project comes and goes.
import json
import widgets/dialog
import widgets/toasts
import ../rules/examples { Example }
import ../rules/project { Project }
import ./boxes
import ./playback
import ./workshop

// The largest project is a small fraction of this.
const max_file_bytes = 1_000_000

// Asks first, if the member has work that this would replace.
pub action open(incoming: Project) {
  skip if running

  has_work =
    incoming != workshop.project and not Example.all.any(it => it.project() == workshop.project)
  if has_work {
    detail = "Undo can bring it back, until you leave this page."
    if not await dialog.confirm("Replace your creature?", detail: detail, accept: "Replace") {
      return
    }
  }

  workshop.change(it => it = copy incoming)
  boxes.select(none)
  playback.show_situation(0)
  playback.go_to(0)
}

pub action open_file(file: File) {
  restart if running

  text = if Files.size(file) <= max_file_bytes { await Files.read_text(file) } else { none }
  match json.try_decode<Project>(text else "") {
    some(incoming) => open(incoming)
    none => toasts.show("That file isn't a creature from this studio.", kind: :error)
  }
}

pub fn download() {
  text = json.encode(workshop.project)
  Files.download(Files.from_bytes("{workshop.titles[0]}.json", "application/json", text))
}
