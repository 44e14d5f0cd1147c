// The window or the line that's selected, and what that lights up.
import ./desk
import ./notation/origins { LineId }
import ./rules/adjustments { Side }
import ./rules/building { Spot }
import ./screen

type Selected = nothing | window(Spot) | line(Side, LineId)

var selected = Selected.nothing

pub live window: Spot? = match @selected {
  :window(spot) if desk.building.has_window(spot) => spot
  else => none
}

pub live order_lines = desk.lists.order.filter(line => match @selected {
  :window(spot) => line.items().has(spot)
  :line(:order, id) => line.id == id
  else => false
})

// A line that skips the window is lit too, since it says why that was missed.
pub live log_lines = desk.lists.log.filter(line => match @selected {
  :window(spot) =>
    desk.review.strips_on(line.number).any(it => it.windows.has(spot) or it.skips(spot))
  :line(:log, id) => line.id == id
  else => false
})

pub live lit_windows: Set<Spot> = match @selected {
  :nothing => Set()
  :window(spot) => Set.of([spot])
  :line(:order, _) => Set.of(@order_lines.flat_map(line => line.items()))
  :line(:log, id) =>
    Set.of(desk.review.strips.filter(it => it.id.line == id).flat_map(it => it.windows))
}

pub fn is_lit(side: Side, line_number: Int) -> Bool {
  match side {
    :order => @order_lines.any(line => line.number == line_number)
    :log => @log_lines.any(line => line.number == line_number)
  }
}

pub fn select_window(spot: Spot) {
  @selected = :window(spot)

  // On a narrow screen the lists are below, and scrolling to them would hide the window.
  if not screen.is_wide { return }
  if @order_lines.first() is some(line) { Window.scroll_into_view("line-order-{line.number}") }
  if @log_lines.first() is some(line) { Window.scroll_into_view("line-log-{line.number}") }
}

pub fn is_line(side: Side, id: LineId) -> Bool { @selected == :line(side, id) }

pub fn toggle_line(side: Side, id: LineId) {
  @selected = if is_line(side, id) { :nothing } else { :line(side, id) }
}

pub fn show_line(side: Side, number: Int) {
  id = if side == :order { desk.lists.order[number - 1].id } else { desk.lists.log[number - 1].id }
  @selected = :line(side, id)
  Window.scroll_into_view("line-{side.name}-{number}")
}

pub fn clear() { @selected = :nothing }
