// The cross section, as an SVG.
import ../panels/side_panel
import ../probe
import ../selection
import ../workspace
import ./axes { Axes }
import ./beds { Bed, Contacts }
import ./frame { Frame }
import ./hatches { Patterns }
import ./holes { Hole }
import ./marks { Marks }
import ./probe_column { ProbeColumn }
import ./shapes

const narrow_screen = "(max-width: 640px)"

var is_narrow = Window.matches_media(narrow_screen)

task follow_window {
  loop {
    await Window.wait_for(["resize"])
    @is_narrow = Window.matches_media(narrow_screen)
  }
}

pub view Drawing() {
  live frame = Frame(workspace.survey, @is_narrow)
  live beds = shapes.of(workspace.survey, workspace.section, @frame)

  // Where the probe has been dragged to, which may be past a hole.
  var dragged_x: F64? = none

  fn grab_probe() {
    @dragged_x = @frame.x(probe.offset_cm)
    side_panel.show(:column)
  }

  fn drag_probe(motion: PointerEvent) {
    x = (@dragged_x else return) + motion.dx * @frame.width / motion.width
    @dragged_x = x
    probe.move_to(@frame.offset_at(x))
  }

  <svg
    id="section"
    viewBox="0 0 {@frame.width} {@frame.height}"
    font-family="system-ui, sans-serif"
    role="group"
    aria-label="Cross section"
    on.pointermove={drag_probe(event)}
    on.pointerup={@dragged_x = none}
    on.pointercancel={@dragged_x = none}
  >
    <defs><Patterns/></defs>
    <rect
      class="paper"
      width={@frame.width}
      height={@frame.height}
      fill="#fffdf7"
      on.click={selection.clear()}
    />
    <Axes frame={@frame}/>
    for index, shape in @beds key index { <Bed shape={shape} index={index} frame={@frame}/> }
    <Contacts shapes={@beds}/>
    <Hole hole={workspace.survey.left} side={:left} frame={@frame}/>
    <Hole hole={workspace.survey.right} side={:right} frame={@frame}/>
    <ProbeColumn column={probe.ground} frame={@frame} on.grab={grab_probe()}/>
    <Marks shapes={@beds} frame={@frame}/>
  </svg>
}
