// Shares a project as a link. It's all in the fragment, which is never sent to a server.
import browser
import codec
import json
import router
import widgets/toasts
import ../rules/project { Project }
import ./files
import ./workshop

const prefix = "creature-"

// The largest project fits with room to spare, and this bounds what a hostile link can unpack to.
const max_code_size = 20_000

task open_shared_project {
  restart on router.fragment()

  fragment = router.fragment()
  incoming = await unpack(fragment.strip_prefix(prefix) else return)
  match incoming {
    some(shared) => files.open(shared)
    none => toasts.show("That link is damaged. It may have been cut short.", kind: :error)
  }

  // Otherwise a reload would offer to replace the work that's been done since.
  router.replace("#")
}

pub action copy_link() {
  skip if running

  link = "{window.location.origin}{window.location.pathname}#{prefix}{await pack(workshop.project)}"
  if await Clipboard.write(link) {
    toasts.show("Copied a link that holds this whole creature.", kind: :success)
  } else {
    toasts.show("This browser wouldn't copy the link. Try Download instead.", kind: :error)
  }
}

fn pack(project: Project) -> Text {
  stream =
    Blob([Uint8Array(json.encode(project).bytes)]).stream().pipe_through(CompressionStream(:gzip))
  codec.base64_url((await Response(stream).array_buffer()).list())
}

fn unpack(code: Str) -> Project? {
  if code.size > max_code_size { return none }
  bytes = try codec.from_base64_exact(code, codec.base64_url_safe)
  stream = Blob([Uint8Array(bytes)]).stream().pipe_through(DecompressionStream(:gzip))
  text = (await Response(stream).text()) catch _ { return none }
  json.try_decode<Project>(text)
}
