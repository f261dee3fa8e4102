// The menu that opens a preset or one of the person's own grooves, and renames or deletes theirs.
import icons { Icon }
import widgets/dialog
import widgets/menus
import ./edits
import ./naming { tidy_name }
import ./player
import ./presets { Preset }
import ./saves
import ./studio

pub view GrooveMenu() {
  var is_renaming = false

  // A link can open another groove even while the dialog is up.
  task close_on_leaving {
    restart on saves.own?.id

    @is_renaming = false
  }

  <menus.Menu id="grooves">
    view label() {
      <span class="name">{saves.own?.name else studio.preset?.title else "Shared groove"}</span>
      <Icon name={icons.chevron_down}/>
    }
    for preset in Preset.all {
      <menus.RadioItem checked={studio.preset == preset} on.click={player.load(preset.groove())}>
        {preset.title}
      </menus.RadioItem>
    }
    // These come before a list that may be long.
    if saves.own is not none {
      <hr/>
      <menus.MenuItem on.click={@is_renaming = true}>
        <Icon name={icons.pencil}/>"Rename…"
      </menus.MenuItem>
      <menus.MenuItem on.click={player.delete_groove()}>
        <Icon name={icons.trash_2}/>"Delete"
      </menus.MenuItem>
    }
    if not saves.own_grooves.is_empty() { <hr/><OwnGrooves/> }
  </menus.Menu>
  if @is_renaming and saves.own is some(own) {
    <RenameDialog name={own.name} on.close={@is_renaming = false}/>
  }
}

view OwnGrooves() {
  <div class="own" role="group" aria-label="Your grooves">
    for place, (own, music) in saves.own_grooves key place {
      <menus.RadioItem
        checked={own.id == saves.own?.id and own.code == saves.own?.code}
        on.click={player.load(music, own: own)}
      >
        <span>{own.name}</span>
      </menus.RadioItem>
    }
  </div>
}

view RenameDialog(name: Str, on.close) {
  var typed: Text = name
  var refusal: Text? = none

  fn submit() {
    tidied = tidy_name(@typed) catch e {
      @refusal = e.reason()
      return
    }

    edits.rename(tidied)
    on.close()
  }

  <dialog.Dialog aria-label="Rename this groove" on.close={on.close()}>
    <form on.submit={submit()}>
      <h2>"Rename this groove"</h2>
      <label>
        "Name"
        <input
          value={edit @typed}
          autofocus
          autocomplete="off"
          aria-invalid={@refusal is not none}
          on.input={@refusal = none}
        />
      </label>
      if @refusal is some(reason) { <p class="danger" role="alert">{reason}</p> }
      <footer>
        <button type="button" on.click={on.close()}>"Cancel"</button>
        <button class="primary">"Rename"</button>
      </footer>
    </form>
  </dialog.Dialog>
}
