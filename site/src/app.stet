import ./desk
import ./views/facade { Facade }

view Page() {
  <main class="app">
    <h1>{desk.pasted.name}</h1>
    <div style.height="40rem"><Facade/></div>
  </main>
}
