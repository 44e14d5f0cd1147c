import ./desk
import ./views/totals { Totals }
import ./views/workspace { Workspace }

view Page() {
  <main class="app">
    <h1>{desk.pasted.name}</h1>
    <Totals/>
    <Workspace/>
  </main>
}
