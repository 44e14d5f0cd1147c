// The facade, with a list on each side of it, or below it on a narrow screen.
import extra/panes { Pane, Panes }
import ../desk
import ../screen
import ./editor
import ./facade { Facade }
import ./inspector { Inspector }
import ./list_pane { LogPane, OrderPane }
import ./prompts { Prompts }

const layout = [
  Pane { label: "Order", size: 300, least: 256 },
  Pane { label: "Drawing", least: 460 },
  Pane { label: "Log", size: 310, least: 256 },
]

// A change of layout starts each of these views afresh, so none keeps typing in a var of its own.
pub view Workspace() {
  if screen.is_wide {
    <div class="frame side-by-side">
      <Panes panes={layout}>
        view pane(index) {
          match index {
            0 => <OrderPane/>
            1 => <Stage/>
            else => <LogPane/>
          }
        }
      </Panes>
    </div>
  } else {
    <div class="frame"><Stage/></div>
    <div class="lists">
      <div class="frame"><OrderPane/></div>
      <div class="frame"><LogPane/></div>
    </div>
  }
}

view Stage() {
  <div class="stage">
    if desk.building.floors.is_empty() {
      <div class="empty">
        <p>"Say which offices are on each floor, and the facade will be drawn here."</p>
        <button class="primary" on.click={editor.open(:plan)}>"Describe the building"</button>
      </div>
    } else {
      <Prompts/>
      <div class="picture"><Facade/></div>
      <Inspector/>
    }
  </div>
}
