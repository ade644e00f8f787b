// Whether the drawing's words and numbers can be read, and say what's so.
import test_tabs { BrowserTab, css }
import ../pages { open_with }
import ../rules/helpers { hole, layer }
import ../rules/survey { Survey }

with test_tabs

fn is_whole(tab: BrowserTab, target: Str) -> Bool {
  paper = tab.bounding_box(css("#section"))
  tab.bounding_boxes(target).all(box => {
    paper.x <= box.x and box.x + box.width <= paper.x + paper.width
  })
}

test "a height of 123.50 m doesn't read as 23.50, nor -1000 m as 1000" {
  for (surface_cm, depth_cm, tick) in [(124_30, 4_20, "123.50"), (0, 2000_00, "-1000")] {
    logged = hole([layer(depth_cm, :clay)], surface_cm)
    tab = open_with(Survey(logged, logged, 50_00))
    expect is_whole(tab, css(".height-tick", text: tick))
  }
}
