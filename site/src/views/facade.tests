import test_tabs { css, open_tab }
import ../page_helpers { drawing, open_billed, open_job, open_pasted, window_at }
import ../rules/helpers { small_job }
import ../rules/job { Pasted }

with test_tabs

test "each window is drawn with its status" {
  tab = open_job("Floor 2: Acme\nFloor 4", "Drop 2: 4-2\nDrop 2: 3-2\nDrop 1: 3-2")
  expect drawing(tab) == [" cmmm", " X...", "cCm..", "....."]
  expect tab.name_of(css("#window-2-2")) == "Floor 2, drop 2: Cleaned, logged 2 times"
  expect tab.count(css(".stray")) == 1
}

test "a billed extra has a mark and a name of its own, and says so when it's selected" {
  tab = open_billed(small_job("Floor 1", "Drop 2: all\nDrop 2: 4"), [(4, 2), (3, 2)])
  expect drawing(tab) == [" B...", " b...", ".x...", "mcmmm"]
  marks = [3, 2, 1].map(floor => tab.attribute(css("#window-{floor}-2 .mark"), "d"))
  expect Set.of(marks).size == 3
  expect tab.name_of(window_at(3, 2)) == "Floor 3, drop 2: Extra, billed"
  tab.click(window_at(3, 2))
  expect tab.texts(css(".verdict")) == ["Extra: not ordered, but billed as agreed."]
}

test "higher floors are drawn higher, and columns go from the left" {
  tab = open_job("", "")
  expect tab.attribute(css("#window-4-2"), "transform") == "translate(115 90)"
  expect tab.attribute(css("#window-1-5"), "transform") == "translate(259 234)"
  expect tab.texts(css(".floor-number")) == ["4", "3", "2", "1"]
  expect tab.texts(css(".office")) == ["Cove", "Cove", "Acme", "Bolt", "Acme", "Bolt"]
}

test "a tower whose log can't be read is drawn whole, as missed" {
  log = "Tue 5 Jan (drop 5 all done)"
  tab = open_pasted(Pasted { plan: "Floors 1-32: West 1-4", order: "Floors 1-32", log })
  expect tab.count(css(".window")) == 128 and tab.count(css(".window [data-status=missed]")) == 128
  expect tab.texts(css("#list-log .unreadable .words")) == [log]
}

// Between them, these have every floor and every column that a building can, with gaps and without.
test "every ordered window is drawn with its status, inside the picture and apart from the others" {
  set_time_limit(240s)
  shapes: List<(List<Int>, List<Int>)> = [
    (List.filled_by(201, floor => floor), [1]),
    ([7], List.filled_by(150, at => at + 1)),
    ([0, 12, 14, 99, 200], [1, 2, 17, 100, 150]),
  ]
  (floors, columns) = each(shapes)
  heading = "Floors {floors.map(floor => "{floor}").join(", ")}"
  offices = columns.map(column => "{if column < 3 { "" } else { "West" }} drop {column}").join(", ")
  tab = open_pasted(Pasted {
    plan: "{heading}: {offices}",
    order: heading,
    log: "Drop 1: {floors[0]}",
  })

  for floor in floors {
    for column in columns {
      status = if column == 1 and floor == floors[0] { "cleaned" } else { "missed" }
      expect tab.is_visible(css("#window-{floor}-{column} [data-status={status}] .pane"))
    }
  }

  (picture, panes) = (tab.bounding_box(css(".facade")), tab.bounding_boxes(css(".window .pane")))
  expect panes.size == floors.size * columns.size
  for at, pane in panes {
    expect picture.x <= pane.x < pane.x + pane.width <= picture.x + picture.width
    expect picture.y <= pane.y < pane.y + pane.height <= picture.y + picture.height
    expect panes[..at].all(
      it => (it.x - pane.x).abs() >= pane.width or (it.y - pane.y).abs() >= pane.height
    )
  }
}
