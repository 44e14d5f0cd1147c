import ./desk
import ./selection
import ./views/totals { Totals }
import ./views/workspace { Workspace }

view Page() {
  <main class="app" on.keydown.escape={selection.clear()}>
    <h1>{desk.pasted.name}</h1>
    <Totals/>
    <Workspace/>
  </main>
}
