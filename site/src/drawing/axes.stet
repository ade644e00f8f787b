// The scales of height and distance.
import ../rules/meters
import ./frame { Frame }

pub view Axes(frame: Frame) {
  <g font-size="11" fill="currentColor" opacity="0.72" aria-hidden="true">
    <text x="2" y={frame.top_y() - 18.0}>
      if frame.has_labels { "Height (m)" } else { "m" }
    </text>
    <path d="M{frame.axis_x} {frame.top_y()}V{frame.bottom_y()}" stroke="currentColor"/>
    for height_cm in frame.height_ticks() {
      <path d="M{frame.axis_x} {frame.y(height_cm)}h-4" stroke="currentColor"/>
      <text
        class="height-tick"
        x={frame.axis_x - 7.0}
        y={frame.y(height_cm) + 4.0}
        text-anchor="end"
      >
        {meters.show_briefly(height_cm)}
      </text>
    }
    y = frame.bottom_y() + 12.0
    <path d="M{frame.left_x} {y}H{frame.right_x}" stroke="currentColor"/>
    for offset_cm in frame.offset_ticks() {
      <path d="M{frame.x(offset_cm)} {y}v4" stroke="currentColor"/>
      <text class="offset-tick" x={frame.x(offset_cm)} y={y + 17.0} text-anchor="middle">
        "{meters.show_briefly(offset_cm)} m"
      </text>
    }
    if frame.has_labels {
      <text x={frame.width - 4.0} y={y + 17.0} text-anchor="end">
        "Vertical scale ×{show_scale(frame.exaggeration())}"
      </text>
    }
  </g>
}

// At least two figures, however small the scale is.
fn show_scale(scale: F64) -> Text {
  scale.to_fixed((1.0 - scale.log10().floor()).to_int_clamped(1, 9))
}
