import icons { Icon }
import widgets/dialog
import widgets/menus { Menu, MenuItem }
import ../desk
import ../rules/adjustments { Adjustments }
import ../rules/job { Pasted }
import ../sample
import ../selection
import ./editor

action start_job(pasted: Pasted, what_goes: Text) {
  skip if running

  has_work = not (desk.is_sample or desk.pasted == Pasted {}) or desk.adjustments != Adjustments {}
  detail = "This clears {what_goes}, and can't be undone."
  if has_work
      and not await dialog.confirm(
        "Start over?",
        detail: detail,
        accept: "Start over",
        is_destructive: true,
      ) {
    return
  }

  desk.start(pasted)
  selection.clear()
}

view NewJobMenu() {
  everything = "the building, both lists and your adjustments"

  <Menu>
    view label() { "New job" <Icon name={icons.chevron_down}/> }
    <MenuItem
      on.click={start_job(
        Pasted { ..desk.pasted, order: "", log: "" },
        "both lists and your adjustments",
      )}
    >
      "At this building"
    </MenuItem>
    <MenuItem on.click={start_job(Pasted {}, everything)}>"At another building"</MenuItem>
    <MenuItem on.click={start_job(sample.marlowe_house, everything)}>"The sample"</MenuItem>
  </Menu>
}

pub view TopBar() {
  <header class="top-bar">
    <hgroup>
      <h1>"Drops & Floors"</h1>
      <p>{desk.pasted.name}</p>
      if desk.is_sample { <span class="badge">"Sample"</span> }
    </hgroup>
    <div class="row">
      <button class="ghost" disabled={not desk.can_undo} on.click={desk.undo_step()}>
        <Icon name={icons.undo_2}/>"Undo"
      </button>
      <button class="ghost" disabled={not desk.can_redo} on.click={desk.redo_step()}>
        <Icon name={icons.redo_2}/>"Redo"
      </button>
      <button on.click={editor.open(:plan)}><Icon name={icons.building_2}/>"Building"</button>
      <NewJobMenu/>
    </div>
  </header>
}
