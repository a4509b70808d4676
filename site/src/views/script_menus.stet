// The menus that add, rename and delete situations and facts.
import icons { Icon }
import widgets/menus
import ../rules/project { Fact, Scenery }
import ../rules/tree { max_name_length }
import ../state/playback
import ../state/script
import ../state/workshop
import ./icon_button { IconButton }

pub view SituationButtons() {
  <div class="buttons">
    <menus.Popover
      class="ghost icon"
      aria-label="Edit situation"
      data-tip="Edit situation"
      popup_label="Situation"
    >
      view label() { <Icon name={icons.pencil}/> }
      <div class="stack">
        <NameField
          label="Situation's name"
          name={playback.situation.name}
          on.type={script.rename_situation(value)}
        />
        <div class="row">
          <button
            disabled={not script.can_add_situation}
            on.click={
              menus.close_popover()
              script.duplicate_situation()
            }
          >
            "Duplicate"
          </button>
          <button
            class="danger"
            disabled={not script.can_remove_situation}
            on.click={
              menus.close_popover()
              script.remove_situation()
            }
          >
            "Delete situation"
          </button>
        </div>
      </div>
    </menus.Popover>
    <IconButton
      icon={icons.plus}
      label="Add situation"
      disabled={not script.can_add_situation}
      on.click={script.add_situation()}
    />
  </div>
}

pub view AddFactMenu() {
  <menus.Menu class="ghost small" disabled={not script.can_add_fact}>
    view label() { <Icon name={icons.plus}/> "Add fact" }
    <menus.MenuItem on.click={script.add_fact(:gauge)}>"A level from 0 to 10"</menus.MenuItem>
    <menus.MenuItem on.click={script.add_fact(:flag)}>"A yes or a no"</menus.MenuItem>
  </menus.Menu>
}

pub view FactMenu(fact: Fact) {
  <menus.Popover class="ghost small fact" aria-label="Edit {fact.title()}" popup_label="Fact">
    view label() { <span>{fact.title()}</span> <Icon name={icons.pencil}/> }
    <div class="stack">
      <NameField label="Fact's name" name={fact.name} on.type={script.rename_fact(fact.id, value)}/>
      <label>
        "Shown in the village as"
        <select value={fact.scenery} on.change={script.set_scenery(fact.id, value)}>
          for choice in Scenery.all { <option value={choice.name}>{choice.label}</option> }
        </select>
      </label>
      if script.reason_to_keep(fact.id) is some(reason) {
        <small class="muted">{reason}</small>
      } else {
        <button class="danger" on.click={script.remove_fact(fact.id)}>"Delete fact"</button>
      }
    </div>
  </menus.Popover>
}

view NameField(label: Str, name: Text, on.type: Text) {
  <label>
    {label}
    <input
      maxlength={max_name_length}
      value={name}
      on.input={on.type(value)}
      // The field hears no blur when its popover closes, so the focus starts each burst of typing.
      on.focus={workshop.end_gesture()}
      on.keydown.enter.prevent={menus.close_popover()}
    />
  </label>
}
