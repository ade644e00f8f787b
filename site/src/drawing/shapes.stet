// The outlines of the beds, in the drawing's coordinates.
import ../rules/column
import ../rules/courses { Course }
import ../rules/section { Section }
import ../rules/slices { Slice, depth_of }
import ../rules/soil { Material }
import ../rules/survey { Survey }
import ./frame { Frame }

pub data Point { x: F64, y: F64 }

// A bed's top and base at one place along the section.
pub data Rib { x: F64, top_y: F64, base_y: F64 }

// The places that have a rib, from left to right. A hole's wedges end at their tip, which is nearer
// the other hole. Every boundary is straight from one place to the next, except that one below the
// stop may meet the base on the way, and then follows it.
pub type Place = left_hole | right_wedges_tip | middle | left_wedges_tip | right_hole

fn Place.offset_cm(self, section: Section) -> Int {
  match self {
    :left_hole => 0
    :right_wedges_tip => section.tip(:right)
    :middle => section.distance_cm / 2
    :left_wedges_tip => section.tip(:left)
    :right_hole => section.distance_cm
  }
}

// There's a rib for each place. A top or a base has a corner between two of them where the
// section's base cuts it off.
pub data Shape {
  course: Course,
  left: Material,
  right: Material,
  ribs: List<Rib>,
  top_corner: Point?,
  base_corner: Point?,
}

pub fn of(survey: Survey, section: Section, frame: Frame) -> List<Shape> {
  offsets = Place.all.map(place => place.offset_cm(section))
  verticals = offsets.map(offset_cm => Vertical {
    x: frame.x(offset_cm),
    surface_cm: section.surface_at(offset_cm),
    slices: section.slices_at(offset_cm),
  })

  courses = section.courses()
  List.filled_by(courses.size, bed => Shape {
    course: courses[bed],
    left: column.source_of(courses[bed], :left).material(survey),
    right: column.source_of(courses[bed], :right).material(survey),
    ribs: verticals.map(it => it.rib(bed, frame)),
    top_corner: corner_above(bed, verticals, section, frame),
    base_corner: corner_above(bed + 1, verticals, section, frame),
  })
}

// All the beds, at the place of one rib.
data Vertical { x: F64, surface_cm: Int, slices: List<Slice> }

fn Vertical.rib(self, bed: Size, frame: Frame) -> Rib {
  Rib {
    x: @x,
    top_y: frame.y(@surface_cm - @slices[bed].top_cm),
    base_y: frame.y(@surface_cm - @slices[bed].base_cm),
  }
}

fn Vertical.depth(self) -> Int { depth_of(@slices) }

// Where a bed's top meets the section's base, if it's below the stop and keeps its depth until
// then. That's seldom a whole centimeter along, so it's found on the line that's drawn for the
// base.
fn corner_above(bed: Size, verticals: [Vertical], section: Section, frame: Frame) -> Point? {
  stop = try section.stop
  for rib in 1..verticals.size {
    (deep, shallow) = if stop.deeper == :left { (rib - 1, rib) } else { (rib, rib - 1) }
    (from, to) = (verticals[deep], verticals[shallow])
    top_cm = (try from.slices.get(bed)).top_cm
    is_cut_off = to.slices[bed].top_cm == to.depth() and to.depth() <= top_cm < from.depth()
    if top_cm >= stop.top_cm and is_cut_off {
      share = F64(from.depth() - top_cm) / F64(from.depth() - to.depth())
      (from_y, to_y) = (frame.y(from.surface_cm - top_cm), frame.y(to.surface_cm - top_cm))
      return Point { x: from.x + share * (to.x - from.x), y: from_y + share * (to_y - from_y) }
    }
  }

  none
}

pub fn Rib.height(self) -> F64 { @base_y - @top_y }

pub fn Rib.top(self) -> Point { Point { x: @x, y: @top_y } }

pub fn Rib.base(self) -> Point { Point { x: @x, y: @base_y } }

pub fn Shape.middle(self) -> Rib { @ribs[Int(Place.middle)] }

fn Shape.x_at(self, place: Place) -> F64 { @ribs[Int(place)].x }

// A wedge's outline stops at its tip, or sooner where the section's base cuts it off.
pub fn Shape.outline(self) -> Text {
  (left_x, right_x) = (@x_at(:left_hole), @x_at(:right_hole))
  match @course {
    :connects(_) => @points_round(left_x, right_x)
    :tapers(:left, _) =>
      @points_round(left_x, min(@x_at(:left_wedges_tip), @top_corner?.x else right_x))
    :tapers(:right, _) =>
      @points_round(max(@x_at(:right_wedges_tip), @top_corner?.x else left_x), right_x)
  }
}

pub fn Shape.left_half(self) -> Text { @points_round(@x_at(:left_hole), @x_at(:middle)) }

pub fn Shape.right_half(self) -> Text { @points_round(@x_at(:middle), @x_at(:right_hole)) }

fn Shape.points_round(self, from_x: F64, to_x: F64) -> Text {
  tops = line_through(@ribs.map(Rib.top), [@top_corner])
  bases = line_through(@ribs.map(Rib.base), [@top_corner, @base_corner])
  (tops + bases.reversed()).filter(it => from_x <= it.x <= to_x).map(Point.text).join(" ")
}

fn line_through(take points: List<Point>, corners: [Point?]) -> List<Point> {
  points.extend(corners.filter_map(corner => corner))
  points.sort_with((a, b) => a.x < b.x)
  points
}

pub fn Point.text(self) -> Text { "{@x.to_fixed(1)},{@y.to_fixed(1)}" }
