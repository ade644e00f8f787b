// What's drawn over the beds: each connection's score or pin, the cuts, and what's been chosen.
import ../rules/decisions { Link, Side }
import ../rules/likeness
import ../selection
import ../workspace
import ./colors { ink, paper }
import ./frame { Frame }
import ./shapes { Shape }

const pin_color = "#0f5c68"
const cut_color = "#b3261e"
const badge_height = 18.0

pub view Marks(shapes: [Shape], frame: Frame) {
  survey = workspace.survey

  <g font-size="10.5" text-anchor="middle" pointer-events="none">
    for cut in survey.decisions.cuts key (cut.left, cut.right) {
      <CutMark link={cut} frame={frame}/>
    }
    for index, shape in shapes key index {
      if selection.is_on(shape.course) {
        <polygon class="chosen" points={shape.outline()} fill="none"/>
      }
    }
    for index, shape in shapes key index {
      :connects(link) = shape.course else continue
      middle = shape.middle()
      y = middle.top_y + middle.height() / 2.0
      if survey.decisions.pins.has(link) {
        <PinMark x={middle.x} y={y}/>
      } else if middle.height() >= badge_height {
        <ScoreMark x={middle.x} y={y} percent={likeness.of(survey, link).total}/>
      }
    }
    if selection.pair is some(link) and not workspace.section.has(:connects(link)) {
      <path
        class="proposed"
        d="M{frame.left_x} {middle_y(frame, link, :left)}L{frame.right_x} {middle_y(frame, link, :right)}"
      />
    }
  </g>
}

view ScoreMark(x: F64, y: F64, percent: Int) {
  <g class="score-mark" transform="translate({x} {y})">
    <rect x="-19" y="-8" width="38" height="16" rx="8" fill={paper} fill-opacity="0.88"/>
    <text y="3.7" fill={ink}>"{percent}%"</text>
  </g>
}

view PinMark(x: F64, y: F64) {
  <g class="pin-mark" transform="translate({x} {y})" stroke={paper}>
    <circle r="11" fill={pin_color} stroke-width="1.5"/>
    <path
      d="M-3.5-6h7M-2-6v4l-2.5 3.5h9l-2.5-3.5v-4M0 1.5v5"
      fill={paper}
      stroke-linecap="round"
      stroke-linejoin="round"
    />
  </g>
}

// The cross is off center, to keep clear of the scores.
view CutMark(link: Link, frame: Frame) {
  (left_y, right_y) = (middle_y(frame, link, :left), middle_y(frame, link, :right))
  x = frame.left_x + 0.8 * (frame.right_x - frame.left_x)
  y = left_y + 0.8 * (right_y - left_y)

  <g class="cut-mark" stroke={cut_color} stroke-width="1.5">
    <path d="M{frame.left_x} {left_y}L{frame.right_x} {right_y}" stroke-dasharray="5 4"/>
    <g
      transform="translate({x} {y})"
      pointer-events="all"
      role="presentation"
      on.click={selection.choose(:connects(link))}
    >
      <circle r="9" fill={paper}/>
      <path d="M-3.5-3.5l7 7M3.5-3.5l-7 7" stroke-linecap="round"/>
    </g>
  </g>
}

// Halfway down one of a link's layers.
fn middle_y(frame: Frame, link: Link, side: Side) -> F64 {
  (hole, index) = (workspace.survey.hole(side), link.at(side))
  frame.y(hole.surface_cm - (hole.log.top(index) + hole.log.base(index)) / 2)
}
