import icons { Icon }
import ../desk

pub view TopBar() {
  <header class="top-bar">
    <hgroup>
      <h1>"Drops & Floors"</h1>
      <p>{desk.pasted.name}</p>
    </hgroup>
    <div class="row">
      <button class="ghost" disabled={not desk.can_undo} on.click={desk.undo_step()}>
        <Icon name={icons.undo_2}/>"Undo"
      </button>
      <button class="ghost" disabled={not desk.can_redo} on.click={desk.redo_step()}>
        <Icon name={icons.redo_2}/>"Redo"
      </button>
    </div>
  </header>
}
