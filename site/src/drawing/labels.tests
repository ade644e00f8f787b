// Whether the drawing's words and numbers can be read, and say what's so.
import json
import test_tabs { BrowserTab, css }
import ../pages { number, open_with, store }
import ../rules/borehole { Borehole }
import ../rules/helpers { hole, layer, survey_of }
import ../rules/soil { Color, Firmness, Soil }
import ../rules/survey { Survey }

with test_tabs

fn is_whole(tab: BrowserTab, target: Str) -> Bool {
  paper = tab.bounding_box(css("#section"))
  tab.bounding_boxes(target).all(box => {
    paper.x <= box.x and box.x + box.width <= paper.x + paper.width
  })
}

test "a height of 123.50 m doesn't read as 23.50, nor -1000 m as 1000" {
  for (surface_cm, depth_cm, tick) in [(124_30, 4_20, "123.50"), (0, 2000_00, "-1000")] {
    logged = hole([layer(depth_cm, :clay)], surface_cm)
    tab = open_with(Survey(logged, logged, 50_00))
    expect is_whole(tab, css(".height-tick", text: tick))
  }
}

fn are_apart(tab: BrowserTab, some_labels: Str, others: Str) -> Bool {
  boxes = tab.bounding_boxes(others)
  tab.bounding_boxes(some_labels).all(a => boxes.all(b => a == b or not a.overlaps(b)))
}

// A layer of each color.
fn striped(surface_cm: Int, thickness_cm: Int, soil: Soil, firmness: Firmness) -> Borehole {
  layers = List.filled_by(Color.all.size, index => {
    layer((index + 1) * thickness_cm, soil, Color.all[index], firmness)
  })

  hole(layers, surface_cm)
}

test "no label is cut off or runs into another, at any height, depth, distance or size" {
  set_time_limit(120s)
  (width, height) = each((1524, 832), (1100, 700), (390, 800))
  tab = open_with(survey_of([], []))
  tab.resize(width, height)
  for surface_cm in [-9000_00, -10_00, 5_00, 124_30] {
    for (thickness_cm, distance_cm, soil, firmness) in [
      (1, 20_000_00, Soil.gravelly_sand, Firmness.firm),
      (30, 1_00, :sand, :hard),
      (2_00, 1000_00, :weathered_rock, :very_soft),
      (10_00, 10_000_00, :fill, :very_soft),
      (153_00, 1_50, :gravel, :firm),
    ] {
      logged = striped(surface_cm, thickness_cm, soil, firmness)
      store(tab, Survey(logged, logged, distance_cm))
      expect is_whole(tab, css("#section text"))
      expect are_apart(tab, css(".height-tick, .offset-tick, .depth"), css("#section text"))
    }
  }
}

fn open_deep(depth_cm: Int, distance_cm: Int) -> BrowserTab {
  logged = hole([layer(depth_cm, :clay)])
  open_with(Survey(logged, logged, distance_cm))
}

// 500 units are 90 m down, and 530 units are 3 m along.
test "deep holes that are close together have a vertical scale that isn't zero" {
  expect open_deep(90_00, 3_00).is_visible("Vertical scale ×0.031")
}

test "the vertical scale is within 5% of what's drawn" {
  (depth_cm, distance_cm) = (each(1, 7_00, 65_00, 2000_00), each(1_00, 10_00, 300_00, 20_000_00))
  tab = open_deep(depth_cm, distance_cm)
  tall = number(tab.attribute(css(".hole-left .layer rect[stroke]"), "height"))
  wide = number(tab.attribute(css("#paint-0"), "x2")) - number(tab.attribute(css("#paint-0"), "x1"))
  drawn = (tall / F64(depth_cm)) / (wide / F64(distance_cm))
  label = tab.texts(css("#section text", showing: "Vertical scale"))[0]
  expect 0.95 <= number(label.strip_prefix("Vertical scale ×")) / drawn <= 1.05
}

fn names() -> Text { css(".hole > g:first-child text:first-child") }

fn named(name: Str) -> Text {
  var logged = hole([layer(9_00, :clay)])
  logged.name = name
  json.encode(Survey(logged, logged, 50_00))
}

test "a name of any length is drawn whole, or with both of its ends" {
  (width, start, end) = each((1524, 7, 8), (390, 3, 3))
  tab = open_with(survey_of([], []))
  tab.resize(width, 832)
  alphabet = "abcçdefgğhıijklmnoöprsştuüvyz𐰀0123456789".char_list().map(letter => "{letter}")
  for size in 1..=alphabet.size {
    letters = alphabet[..size]
    tab.store(:local, "survey", named(letters.join("")))
    drawn = if size <= start + 1 + end {
      letters.join("")
    } else {
      "{letters[..start].join("")}…{letters[size - end..].join("")}"
    }

    expect tab.texts(names()) == [drawn, drawn]
  }
}

test "neither end of a long name is cut off by the drawing's edge" {
  (width, height) = each((1524, 832), (1100, 700), (390, 800))
  tab = open_with(survey_of([], []))
  tab.resize(width, height)
  for name in ["Zeytinburnu SK-102", "MAHMUTBEY DOĞU SK-102", "GÜNGÖREN MERKEZ SK-208A"] {
    tab.store(:local, "survey", named(name))
    expect is_whole(tab, names())
  }
}
