// The patterns that show a soil's type. Its color is painted underneath.
import ../rules/soil { Hatch, Material }
import ./colors { ink }

// Each path fills a tile 24 wide and 16 high. A stroke with almost no length is a dot.
table path_of(hatch: Hatch) -> Str {
  :rubble           => "M2 6l4-4l1 5zM14 10l5 4M19 10l-5 4M16 3h3M6 12h.1"
  :roots            => "M3 3l2 4l2-4M15 11l2 4l2-4"
  :reeds            => "M2 6h8M6 6v-4M4 6l-1-3M8 6l1-3M14 14h8M18 14v-4M16 14l-1-3M20 14l1-3"
  :dashes           => "M2 4h8M14 12h8"
  :dashes_and_ticks => "M2 4h8M14 12h8M18 2.5v3M6 10.5v3"
  :dashes_and_dots  => "M2 4h8M14 12h8M16 4h.4M20 4h.4M4 12h.4M8 12h.4"
  :ticks            => "M3 2v4M15 2v4M9 10v4M21 10v4"
  :ticks_and_dots   => "M3 2v4M15 10v4M9 3h.4M14 5h.4M20 3h.4M3 12h.4M9 11h.4M21 13h.4"
  :dots             => "M2 2h.4M10 3h.4M18 2h.4M6 7h.4M14 8h.4M22 7h.4M2 12h.4M10 13h.4M18 13h.4"
  :dots_and_pebbles => "M3 5a2 2 0 1 0 0-.1M12 3h.4M19 4h.4M14 8h.4M3 12h.4M10 13h.4M17 12a1.5 1.5 0 1 0 0-.1"
  :pebbles          => "M2 5a3 2.2 0 1 0 0-.1M13 11a3 2.2 0 1 0 0-.1M16 3a1.3 1.3 0 1 0 0-.1M5 13a1.3 1.3 0 1 0 0-.1"
  :wavy_bricks      => "M0 4q3-3 6 0t6 0M12 12q3-3 6 0t6 0M18 2v4M6 10v4"
  :bricks           => "M0 .5h24M0 8.5h24M6 .5v8M18 8.5v8"
  :cracks           => "M1 10l7-7M5 6l3 3M13 15l8-8M17 11l3 3M14 3h.4"
  :strata           => "M0 16l24-16M0 8l12-8M12 16l12-8"
}

// A page draws this once, and any of its drawings can then use the patterns.
pub view Patterns() {
  for hatch in Hatch.all {
    <pattern id="hatch-{Int(hatch)}" width="24" height="16" patternUnits="userSpaceOnUse">
      <path
        d={path_of(hatch)}
        fill="none"
        stroke="#1f1a14"
        stroke-opacity="0.5"
        stroke-linecap="round"
      />
    </pattern>
  }
}

// A rectangle of one material.
pub view Block(material: Material, x: F64, y: F64, width: F64, height: F64) {
  <rect x={x} y={y} width={width} height={height} fill={material.color.paint}/>
  <rect
    stroke={ink}
    stroke-width={0.8}
    x={x}
    y={y}
    width={width}
    height={height}
    fill="url(#hatch-{Int(material.soil.hatch)})"
  />
}
