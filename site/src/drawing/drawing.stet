// The cross section, as an SVG.
import browser
import ../panels/side_panel
import ../probe
import ../selection
import ../workspace
import ./axes { Axes }
import ./beds { Bed, Contacts }
import ./colors { paper }
import ./frame { Frame }
import ./hatches { Patterns }
import ./holes { Hole }
import ./marks { Marks }
import ./probe_column { ProbeColumn }
import ./room
import ./shapes
import ./strip { Strip }

// The drawing is laid out for the window, so that its words stay at a size that can be read.
var window_size = Window.size()

task follow_window {
  loop {
    await Window.wait_for(["resize"])
    @window_size = Window.size()
  }
}

// A finger on the drawing doesn't take the focus from a field, and one that's removed while it has
// the focus is never read.
action show_column() {
  restart if running

  if document.query_selector("input:focus") is some(field) { field.blur() }
  await next_draw()
  side_panel.show(:column)
}

// Clicks in the drawing are a shortcut. The inspector and the tabs do the same for a keyboard.
pub view Drawing() {
  live frame = Frame(workspace.survey, room.in_window(@window_size.0, @window_size.1))
  live beds = shapes.of(workspace.survey, workspace.section, @frame)

  // Where the probe has been dragged to, which may be past a hole.
  var dragged_x: F64? = none

  fn grab_probe() {
    @dragged_x = @frame.x(probe.offset_cm)
    show_column()
  }

  fn drag_probe(motion: PointerEvent) {
    x = (@dragged_x else return) + motion.dx * @frame.width / motion.width
    @dragged_x = x
    probe.move_to(@frame.offset_at(x))
  }

  <svg
    id="section"
    viewBox="0 0 {@frame.width} {@frame.height}"
    style.--aspect={@frame.width / @frame.height}
    font-family="system-ui, sans-serif"
    role="group"
    aria-label="Cross section"
    on.pointermove={drag_probe(event)}
    on.pointerup={@dragged_x = none}
    on.pointercancel={@dragged_x = none}
  >
    <defs><Patterns/></defs>
    <rect
      class="paper"
      role="presentation"
      fill={paper}
      width={@frame.width}
      height={@frame.height}
      on.click={selection.clear()}
    />
    <Axes frame={@frame}/>
    for index, shape in @beds key index { <Bed shape={shape} index={index} frame={@frame}/> }
    <Contacts shapes={@beds}/>
    <Hole hole={workspace.survey.left} side={:left} frame={@frame}/>
    <Hole hole={workspace.survey.right} side={:right} frame={@frame}/>
    if workspace.survey.is_blank() {
      <EmptyGround frame={@frame}/>
    } else {
      <ProbeColumn column={probe.ground} frame={@frame} on.grab={grab_probe()}/>
    }
    <Marks shapes={@beds} frame={@frame}/>
    if workspace.survey.has_speeds() { <Strip stations={workspace.stations} frame={@frame}/> }
  </svg>
}

view EmptyGround(frame: Frame) {
  (left_y, right_y) =
    (frame.y(workspace.survey.left.surface_cm), frame.y(workspace.survey.right.surface_cm))

  <path d="M{frame.left_x} {left_y}L{frame.right_x} {right_y}" stroke="currentColor"/>
  <text
    x={(frame.left_x + frame.right_x) / 2.0}
    y={frame.height / 2.0}
    text-anchor="middle"
    font-size="15"
    fill="currentColor"
    opacity="0.72"
  >
    "Nothing has been logged yet."
  </text>
}
