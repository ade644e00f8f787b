// The average shear-wave speed of a column's top 30 m, and the site class that it gives.
import ./borehole { Speed }
import ./column { Column }
import ./meters
import ./speeds { Bed }

const full_depth_cm = 30_00

// A column that ends in soil has to be this deep for its lowest bed to be carried on.
const least_depth_cm = 20_00

pub type Vs30 =
  | found(Speed)
  | assumed(speed: Speed, below_cm: Int)
  | no_speed(top_cm: Int)
  | too_shallow(depth_cm: Int)

// From the stiffest to the softest.
pub table SiteClass | label: Str {
  za                | "ZA"
  zb                | "ZB"
  zc                | "ZC"
  zd                | "ZD"
  ze                | "ZE"
}

pub table class_of(speed: Speed) -> SiteClass {
  30..=179   => :ze
  180..=360  => :zd
  361..=760  => :zc
  761..=1500 => :zb
  else       => :za
}

claim every speed: Speed {
  (class_of(speed) == :ze) == (speed < 180)
    and (class_of(speed) == :zd) == (180 <= speed <= 360)
    and (class_of(speed) == :zc) == (360 < speed <= 760)
    and (class_of(speed) == :zb) == (760 < speed <= 1500)
}

pub fn of(ground: Column) -> Vs30 {
  spec used = ground.beds.filter(bed => bed.top_cm < 30_00)
  spec end_cm = ground.depth()
  spec is_deep_enough = end_cm >= 20_00 or ground.rows.last()?.material.soil.is_rock() == true
  claim (result is :no_speed(_)) == used.any(bed => bed.speed is none)
  claim match result {
    :no_speed(top_cm) => used.first_where(bed => bed.speed is none)?.top_cm == top_cm
    :too_shallow(depth_cm) => depth_cm == end_cm and not is_deep_enough
    :assumed(_, below_cm) => below_cm == end_cm and is_deep_enough and end_cm < 30_00
    :found(_) => end_cm >= 30_00
  }

  claim if result.speed() is some(speed) {
    speeds.is_within(speed, used) and speeds.is_average(speed, ended_at_30_m(used))
  }

  claim if result.speed() is not none and speeds.reach_to(ground.beds, end_cm) {
    speeds.thickness_of(ended_at_30_m(used)) == 30_00
  }

  var upper = ground.beds.filter(bed => bed.top_cm < full_depth_cm)
  if upper.first_where(bed => bed.speed is none) is some(bed) { return :no_speed(bed.top_cm) }
  depth_cm = ground.depth()
  ends_in_rock = ground.rows.last() is some(row) and row.material.soil.is_rock()
  if depth_cm < least_depth_cm and not ends_in_rock { return :too_shallow(depth_cm) }

  prove if speeds.reach_to(ground.beds, depth_cm) {
    speeds.thickness_of(upper) == (upper.last()?.base_cm else 0)
  } by {
    speeds.upper_beds_reach(ground.beds, depth_cm, full_depth_cm)
  }

  // The last of these beds is either cut off at 30 m, or carried on to it.
  upper[upper.size - 1].base_cm = full_depth_cm
  speed = speeds.average(upper) else panic("each of these beds has a speed")
  if depth_cm < full_depth_cm { :assumed(speed, depth_cm) } else { :found(speed) }
}

spec fn ended_at_30_m(beds: [Bed]) -> [Bed] {
  beds.with_item_at(beds.size - 1, Bed { ..beds[beds.size - 1], base_cm: 30_00 })
}

pub fn Vs30.speed(self) -> Speed? {
  match self {
    :found(speed) | :assumed(speed, _) => speed
    :no_speed(_) | :too_shallow(_) => none
  }
}

pub fn Vs30.site_class(self) -> SiteClass? { class_of(try @speed()) }

pub data AtHoles { left: Vs30, right: Vs30 }

pub type NoteKind = caveat | guess

pub data Note { kind: NoteKind, text: Text }

// All that goes with the figure, in order. The guess is the answer by the farther hole's
// descriptions, which only the Column tab gives.
pub fn Vs30.notes(self, holes: AtHoles?, guess: Text?) -> List<Note> {
  var notes = List<Note>()
  if @missing_data_note() is some(text) { notes.push(Note { kind: :caveat, text }) }
  if guess is some(text) { notes.push(Note { kind: :guess, text }) }
  if holes is some(both) and @stiffer_class_note(both) is some(text) {
    notes.push(Note { kind: :caveat, text })
  }

  notes
}

fn Vs30.missing_data_note(self) -> Text? {
  match self {
    :found(_) => none
    :assumed(_, below_cm) => "Assumed below {meters.show(below_cm)} m"
    :no_speed(top_cm) => "No speed at {meters.show(top_cm)} m"
    :too_shallow(depth_cm) => "Ends at {meters.show(depth_cm)} m"
  }
}

// A stiffer class than either hole found errs on the unsafe side.
pub fn Vs30.stiffer_class_note(self, holes: AtHoles) -> Text? {
  // There's a note just when a boundary between classes has this speed above it, and neither
  // hole's.
  claim (result is not none) == match (@speed(), holes.left.speed(), holes.right.speed()) {
    (some(here), some(left), some(right)) => any limit in [179, 360, 760, 1500] {
      left <= limit and right <= limit and here > limit
    }
    else => false
  }

  (left, right) = (try holes.left.site_class(), try holes.right.site_class())
  if Int(try @site_class()) >= min(Int(left), Int(right)) { return none }
  "Stiffer class than both holes"
}
