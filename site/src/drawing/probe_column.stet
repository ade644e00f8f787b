// The interpolated column, drawn as a third hole with a handle to drag it by.
import ../rules/column { Column }
import ../rules/meters
import ./colors { ink, paper }
import ./frame { Frame }
import ./hatches { Block }

const width = 20.0

pub view ProbeColumn(column: Column, frame: Frame, on.grab) {
  x = frame.x(column.offset_cm)
  top_y = frame.y(column.surface_cm)
  left_x = x - width / 2.0

  // The empty handler makes the pointer stay with this element until it's released.
  <g class="probe" on.pointerdown={if event.button == 0 { on.grab() }} on.pointermove={}>
    <path d="M{x} 28V{frame.bottom_y() + 12.0}" stroke="currentColor" stroke-dasharray="3 3"/>
    <rect
      fill={paper}
      x={left_x - 2.5}
      y={top_y - 2.5}
      width={width + 5.0}
      height={frame.tall(column.depth()) + 5.0}
      rx="3"
      stroke={ink}
    />
    for index, row in column.rows key index {
      <Block
        material={row.material}
        x={left_x}
        y={top_y + frame.tall(row.top_cm)}
        width={width}
        height={frame.tall(row.thickness())}
      />
    }
    <g class="handle" transform="translate({x} 17)">
      <rect x="-52" y="-13" width="104" height="26" rx="13" stroke={paper} fill={ink}/>
      <path d="M-40-4l-4 4l4 4M40-4l4 4l-4 4" fill="none" stroke={paper} stroke-width={1.5}/>
      <text y="4.2" text-anchor="middle" font-size="12" font-weight="600" fill={paper}>
        "{meters.show(column.offset_cm)} m"
      </text>
    </g>
  </g>
}
