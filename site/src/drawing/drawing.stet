// The cross section, as an SVG.
import ../workspace
import ./axes { Axes }
import ./beds { Bed, Contacts }
import ./frame { Frame }
import ./hatches { Patterns }
import ./holes { Hole }
import ./marks { Marks }
import ./shapes

const narrow_screen = "(max-width: 640px)"

var is_narrow = Window.matches_media(narrow_screen)

task follow_window {
  loop {
    await Window.wait_for(["resize"])
    @is_narrow = Window.matches_media(narrow_screen)
  }
}

pub view Drawing() {
  live frame = Frame(workspace.survey, @is_narrow)
  live beds = shapes.of(workspace.survey, workspace.section, @frame)

  <svg
    id="section"
    viewBox="0 0 {@frame.width} {@frame.height}"
    font-family="system-ui, sans-serif"
    role="group"
    aria-label="Cross section"
  >
    <defs><Patterns/></defs>
    <Axes frame={@frame}/>
    for index, shape in @beds key index { <Bed shape={shape} index={index} frame={@frame}/> }
    <Contacts shapes={@beds}/>
    <Hole hole={workspace.survey.left} side={:left} frame={@frame}/>
    <Hole hole={workspace.survey.right} side={:right} frame={@frame}/>
    <Marks shapes={@beds} frame={@frame}/>
  </svg>
}
