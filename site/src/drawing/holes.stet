// A borehole as it was logged.
import ../rules/borehole { Borehole }
import ../rules/decisions { Side }
import ../rules/meters
import ../selection
import ../words
import ./frame { Frame, hole_width }
import ./hatches { Block }

// How much height a line of text needs.
const line_height = 12.0

pub view Hole(hole: Borehole, side: Side, frame: Frame) {
  x = if side == :left { frame.left_x } else { frame.right_x }
  surface_y = frame.y(hole.surface_cm)

  <g class="hole hole-{side.name}">
    <g fill="currentColor" text-anchor={anchor(side)}>
      <text x={x} y={surface_y - 24.0} font-size="14" font-weight="700">
        {shortened(printable(hole.name), frame.name_letters)}
      </text>
      <text x={x} y={surface_y - 9.0} font-size="11">"{meters.show(hole.surface_cm)} m"</text>
    </g>
    for index in 0..hole.log.size() {
      <LoggedLayer hole={hole} side={side} index={index} frame={frame}/>
    }
    if selection.layer(side) is some(index) {
      <rect
        class="chosen"
        x={frame.hole_x(side)}
        y={frame.y(hole.surface_cm - hole.log.top(index))}
        width={hole_width}
        height={frame.tall(hole.log.thickness(index))}
        fill="none"
      />
    }
  </g>
}

view LoggedLayer(hole: Borehole, side: Side, index: Size, frame: Frame) {
  material = hole.log.material(index)
  x = frame.hole_x(side)
  top_y = frame.y(hole.surface_cm - hole.log.top(index))
  base_y = frame.y(hole.surface_cm - hole.log.base(index))
  height = base_y - top_y

  (edge_x, outward) = if side == :left { (x, -1.0) } else { (x + hole_width, 1.0) }

  <g class="layer" role="presentation" on.click={selection.click_layer(side, index)}>
    <title>"{material.description()}, {words.depths(hole.log, index)}"</title>
    <Block material={material} x={x} y={top_y} width={hole_width} height={height}/>
    <g fill="currentColor" text-anchor={anchor(side)}>
      if height >= line_height {
        <text
          class="depth"
          x={edge_x + 5.0 * outward}
          y={base_y + 3.5}
          font-size="10"
          opacity="0.72"
        >
          {meters.show(hole.log.base(index))}
        </text>
      }
      if frame.has_labels and height >= line_height {
        label_x = edge_x + frame.depth_room * outward
        has_two_lines = height >= 2.2 * line_height
        label_y = top_y + height / 2.0 + (if has_two_lines { -2.0 } else { 4.0 })
        <text class="soil" x={label_x} y={label_y} font-size="12.5" font-weight="600">
          {material.soil.label}
        </text>
        if has_two_lines {
          <text x={label_x} y={label_y + line_height} font-size="10" opacity="0.72">
            {words.qualities(material)}
          </text>
        }
      }
    </g>
  </g>
}

// Words go on the side of a hole that faces away from the section.
fn anchor(side: Side) -> Literal {
  if side == :left { "end" } else { "start" }
}

// The drawing is saved as XML, which can't be opened if it has one of these characters.
fn printable(name: Str) -> Text {
  var kept = ""
  for letter in name.chars {
    kept.push_char(if letter < ' ' or letter is '\u{fffe}' | '\u{ffff}' { ' ' } else { letter })
  }

  kept
}

// A long name loses its middle, since neighboring holes often differ only in their last letters.
fn shortened(name: Str, most_letters: Size) -> Text {
  if name.char_count() <= most_letters { return name }
  before_end = name.first_chars(name.char_count() - most_letters / 2)
  "{name.first_chars((most_letters - 1) / 2)}…{name[before_end.size..]}"
}

expect shortened("Küçükçekmece", 7) == "Küç…ece" and shortened("Avcılar", 7) == "Avcılar"
