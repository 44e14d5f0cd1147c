import widgets/dialog { ConfirmDialog }
import widgets/shortcuts { Command }
import widgets/toasts { ToastList }
import ./desk
import ./rules/job { Job }
import ./selection
import ./views/adjustment_list { AdjustmentList }
import ./views/editor { Editor }
import ./views/line_tools { Rewording }
import ./views/results { Results }
import ./views/top_bar { TopBar }
import ./views/totals { Totals }
import ./views/workspace { Workspace }

// No control but the editor and New job can replace the pasted text.
claim never uses desk.paste except [Editor]
claim never uses desk.start except [top_bar.start_job]
claim never uses Job.paste except [desk.paste]
claim never uses Job.new except [desk.start, desk.saved, Editor]

type Shortcut = undo | redo | let_go

live commands = [
  Command { id: Shortcut.undo, label: "Undo", keys: "mod+z" },
  Command { id: Shortcut.redo, label: "Redo", keys: "mod+shift+z" },
  Command { id: Shortcut.let_go, label: "Let go", keys: "escape" },
]

var listener = shortcuts.Listener()

fn run(shortcut: Shortcut) {
  // In the middle of a drag, any of them just puts the rope back.
  if desk.is_trying { return desk.drop_trial() }
  match shortcut {
    :undo => desk.undo_step()
    :redo => desk.redo_step()
    :let_go => selection.clear()
  }
}

view Page() {
  <main class="app" on.keydown={if @listener.press(event, @commands) is some(id) { run(id) }}>
    <TopBar/>
    if desk.is_save_unreadable {
      <p class="alert warning">"Your saved job couldn't be opened, so this is the sample."</p>
    }
    <Totals/>
    <Workspace/>
    <Results/>
    <AdjustmentList/>
    <Editor/>
    <Rewording/>
    <ToastList/>
    <ConfirmDialog/>
  </main>
}
