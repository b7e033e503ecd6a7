import icons { Icon }
import storage
import widgets/menus
import ./notepad
import ./rules/building { Building }
import ./rules/visit { Visit }

live left_handed = storage.slot("left-handed", false)
pub live is_left_handed = @left_handed.value

pub view TopBar(building: Building, visit: Visit) {
  <header>
    <a class="button ghost icon" href="./" aria-label="All buildings">
      <Icon name={icons.chevron_left}/>
    </a>
    <h1>{building.name}</h1>
    <button class="ghost" disabled={not visit.can_undo()} on.click={notepad.undo(building)}>
      <Icon name={icons.undo_2}/>"Undo"
    </button>
    <menus.Menu class="ghost icon" aria-label="More">
      view label() { <Icon name={icons.ellipsis_vertical}/> }
      <menus.CheckboxItem
        checked={@is_left_handed}
        on.click={@left_handed.set(not @is_left_handed)}
      >
        "Keypad for the left thumb"
      </menus.CheckboxItem>
      <menus.MenuItem disabled={not visit.can_start_over()} on.click={notepad.start_over(building)}>
        "Start this building over"
      </menus.MenuItem>
    </menus.Menu>
  </header>
}
