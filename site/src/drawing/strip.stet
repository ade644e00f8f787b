// The site class along the section, as a strip under the beds.
import ../rules/meters
import ../rules/profile { Station }
import ../rules/vs30 { SiteClass }
import ../words
import ./colors { ink }
import ./frame { Frame }

const strip_height = 20.0

// A letter of a name is no wider than this, on average, in any common font.
const letter_width = 8.0

// The key has a swatch and two letters for each class, and then "Not known".
const key_step = 50.0
const key_width = 345.0

// Slower ground is warmer. The paints are pale enough for the ink in dark mode too.
table paint_of(site_class: SiteClass?) -> Literal {
  some(:za) => "#6fa3d8"
  some(:zb) => "#b5dcea"
  some(:zc) => "#fbf3b4"
  some(:zd) => "#f8b868"
  some(:ze) => "#ea7462"
  none      => "#cfccc6"
}

// Neighboring points of one class. It's drawn as far as halfway to the next point on each side.
data Stretch { site_class: SiteClass?, first_cm: Int, last_cm: Int, left_x: F64, right_x: F64 }

fn stretches(stations: [Station], frame: Frame) -> List<Stretch> {
  var found = List<Stretch>()
  for index, station in stations {
    (site_class, offset_cm) = (station.vs30.site_class(), station.offset_cm)
    next_cm = stations.get(index + 1)?.offset_cm else offset_cm
    right_x = (frame.x(offset_cm) + frame.x(next_cm)) / 2.0
    if found.last() is some(last) and last.site_class == site_class {
      found[found.size - 1] = Stretch { ..last, last_cm: offset_cm, right_x }
    } else {
      left_x = found.last()?.right_x else frame.left_x
      found.push(Stretch { site_class, first_cm: offset_cm, last_cm: offset_cm, left_x, right_x })
    }
  }

  found
}

pub view Strip(stations: [Station], frame: Frame) {
  y = frame.strip_y()

  <g class="strip" font-size="12">
    <g fill="currentColor" text-anchor="end">
      <text x={frame.left_x - 6.0} y={y + 8.0} font-weight="600">"Site class"</text>
      <text x={frame.left_x - 6.0} y={y + 22.5} font-size="11">"(by Vs30 alone)"</text>
    </g>
    for index, stretch in stretches(stations, frame) key index {
      name = words.site_class(stretch.site_class)
      width = stretch.right_x - stretch.left_x
      title = "{name} from {meters.show(stretch.first_cm)} to {meters.show(stretch.last_cm)} m"
      <g class="stretch" role="img" aria-label={title}>
        <title>{title}</title>
        <Patch
          site_class={stretch.site_class}
          x={stretch.left_x}
          y={y}
          width={width}
          height={strip_height}
        />
        if width >= letter_width * F64(name.size + 1) {
          <text x={stretch.left_x + width / 2.0} y={y + 14.5} text-anchor="middle" fill={ink}>
            {name}
          </text>
        }
      </g>
    }
    <Key x={min(frame.left_x, frame.width - key_width)} y={y + strip_height + 10.0}/>
  </g>
}

view Key(x: F64, y: F64) {
  <g class="key" fill="currentColor">
    for index in 0..=SiteClass.all.size {
      site_class = SiteClass.all.get(index)
      left_x = x + F64(index) * key_step
      <Patch site_class={site_class} x={left_x} y={y} width={14.0} height={12.0}/>
      <text x={left_x + 18.0} y={y + 10.5}>{words.site_class(site_class)}</text>
    }
  </g>
}

view Patch(site_class: SiteClass?, x: F64, y: F64, width: F64, height: F64) {
  <rect
    x={x}
    y={y}
    width={width}
    height={height}
    fill={paint_of(site_class)}
    stroke={ink}
    stroke-width="0.5"
  />
}
