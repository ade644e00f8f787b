// The outlines of the beds, in the drawing's coordinates.
import ../rules/column
import ../rules/courses { Course }
import ../rules/section { Section }
import ../rules/soil { Material }
import ../rules/survey { Survey }
import ./frame { Frame }

// A bed's top and base at one place along the section.
pub data Rib { x: F64, top_y: F64, base_y: F64 }

// The ribs are at the left hole, the first bend, the middle, the second bend and the right hole.
pub data Shape { course: Course, left: Material, right: Material, ribs: List<Rib> }

const middle_rib = 2

pub fn of(survey: Survey, section: Section, frame: Frame) -> List<Shape> {
  var shapes = section.courses().map(course => Shape {
    course,
    left: column.source_of(course, :left).material(survey),
    right: column.source_of(course, :right).material(survey),
    ribs: [],
  })

  var offsets = section.bends()
  offsets.insert(middle_rib, section.distance_cm / 2)
  for offset_cm in offsets {
    surface_cm = section.surface_at(offset_cm)
    for index, slice in section.slices_at(offset_cm) {
      shapes[index].ribs.push(Rib {
        x: frame.x(offset_cm),
        top_y: frame.y(surface_cm - slice.top_cm),
        base_y: frame.y(surface_cm - slice.base_cm),
      })
    }
  }

  shapes
}

pub fn Rib.height(self) -> F64 { @base_y - @top_y }

pub fn Shape.middle(self) -> Rib { @ribs[middle_rib] }

pub fn Shape.outline(self) -> Text { points_round(@ribs[@first_rib()..=@last_rib()]) }

pub fn Shape.left_half(self) -> Text { points_round(@ribs[..=middle_rib]) }

pub fn Shape.right_half(self) -> Text { points_round(@ribs[middle_rib..]) }

// A wedge's outline stops at its tip.
fn Shape.first_rib(self) -> Size {
  if @course is :tapers(:right, _) { 1 } else { 0 }
}

fn Shape.last_rib(self) -> Size {
  if @course is :tapers(:left, _) { 3 } else { 4 }
}

fn points_round(ribs: [Rib]) -> Text {
  tops = ribs.map(rib => point(rib.x, rib.top_y))
  bases = ribs.map(rib => point(rib.x, rib.base_y))
  (tops + bases.reversed()).join(" ")
}

pub fn point(x: F64, y: F64) -> Text { "{x.to_fixed(1)},{y.to_fixed(1)}" }
