// The beds between the holes.
import ../selection
import ./colors { ink }
import ./contacts
import ./frame { Frame }
import ./shapes { Shape }

// A bed that was described differently in the two holes changes over in the middle.
pub view Bed(shape: Shape, index: Size, frame: Frame) {
  <g
    class="bed"
    role="presentation"
    class.wedge={shape.course is :tapers(_, _)}
    on.click={selection.choose(shape.course)}
  >
    <linearGradient
      id="paint-{index}"
      gradientUnits="userSpaceOnUse"
      x1={frame.left_x}
      x2={frame.right_x}
    >
      <stop offset="0.35" stop-color={shape.left.color.paint}/>
      <stop offset="0.65" stop-color={shape.right.color.paint}/>
    </linearGradient>
    <polygon class="outline" points={shape.outline()} fill="url(#paint-{index})"/>
    <g pointer-events="none">
      <polygon points={shape.left_half()} fill="url(#hatch-{Int(shape.left.soil.hatch)})"/>
      <polygon points={shape.right_half()} fill="url(#hatch-{Int(shape.right.soil.hatch)})"/>
    </g>
  </g>
}

// Stet writes plain attributes before named ones. These have names so that a saved drawing stays
// the same byte for byte, which is also why the dotted lines keep the class "seams".
const line_cap = "round"
const pointer_events = "none"

pub view Contacts(shapes: [Shape]) {
  lines = contacts.of(shapes)

  <g fill="none" stroke={ink} stroke-linecap={line_cap} pointer-events={pointer_events}>
    <path class="contacts" d={lines.real}/>
    <path class="seams" d={lines.dotted} stroke-dasharray="2 5" stroke-opacity="0.7"/>
  </g>
}
