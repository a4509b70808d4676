// The page's name, and the buttons that open and save projects.
import icons { Icon }
import uploads
import widgets/menus
import ../rules/examples { Example }
import ../state/commands
import ../state/files
import ../state/links
import ../state/workshop

pub view Masthead() {
  <header class="masthead dark">
    <h1><Icon name={icons.shield_half}/> "Creature Behavior Tree Studio"</h1>
    <menus.Menu class="ghost small">
      view label() { <Icon name={icons.sprout}/> "Start from" }
      for example in Example.all {
        <menus.MenuItem on.click={files.open(example.project())}>{example.label}</menus.MenuItem>
      }
    </menus.Menu>
    <uploads.FileButton
      class="ghost small"
      accept=".json"
      multiple={false}
      on.files={for file in value { files.open_file(file) }}
    >
      <Icon name={icons.folder_open}/> "Open"
    </uploads.FileButton>
    <button class="ghost small" on.click={files.download()}>
      <Icon name={icons.download}/> "Download"
    </button>
    <button class="ghost small" on.click={links.copy_link()}>
      <Icon name={icons.link}/> "Copy link"
    </button>
    <button class="ghost small" on.click={commands.set_help(true)}>
      <Icon name={icons.book_open}/> "Help"
    </button>
  </header>
  if workshop.is_save_unreadable {
    <p class="alert warning" role="alert">
      "Your saved creature couldn't be read, so this is the example."
    </p>
  }
}
