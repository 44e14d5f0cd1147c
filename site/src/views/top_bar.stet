import icons { Icon }
import widgets/dialog
import widgets/menus { Menu, MenuItem }
import ../desk
import ../rules/adjustments { Adjustments }
import ../rules/job { Pasted }
import ../sample
import ../selection
import ./editor

table NewJob     | label: Str            | what_goes: Str {
  same_building  | "At this building"    | "both lists"
  other_building | "At another building" | "the building, both lists"
  sample         | "The sample"          | "the building, both lists"
}

action start_job(choice: NewJob) {
  skip if running

  desk.catch_up()
  has_work = not (desk.is_sample or desk.pasted == Pasted {}) or desk.adjustments != Adjustments {}
  detail = "This clears {choice.what_goes} and your adjustments, and can't be undone."
  if has_work
      and not await dialog.confirm(
        "Start over?",
        detail: detail,
        accept: "Start over",
        is_destructive: true,
      ) {
    return
  }

  desk.start(match choice {
    :same_building => Pasted { ..desk.pasted, order: "", log: "" }
    :other_building => Pasted {}
    :sample => sample.marlowe_house
  })

  selection.clear()
}

view NewJobMenu() {
  <Menu>
    view label() { "New job" <Icon name={icons.chevron_down}/> }
    for choice in NewJob.all {
      <MenuItem on.click={start_job(choice)}>{choice.label}</MenuItem>
    }
  </Menu>
}

pub view TopBar() {
  <header class="top-bar">
    <hgroup>
      <h1>"Drops & Floors"</h1>
      <p>{desk.pasted.name}</p>
      if desk.is_sample { <span class="badge">"Sample"</span> }
    </hgroup>
    <div class="row">
      <button class="ghost" disabled={not desk.can_undo} on.click={desk.undo_step()}>
        <Icon name={icons.undo_2}/>"Undo"
      </button>
      <button class="ghost" disabled={not desk.can_redo} on.click={desk.redo_step()}>
        <Icon name={icons.redo_2}/>"Redo"
      </button>
      <button on.click={editor.open(:plan)}><Icon name={icons.building_2}/>"Building"</button>
      <NewJobMenu/>
    </div>
  </header>
}
