// How much room the window leaves for the drawing.

// These match the layout in style.css.
const phone_width = 640
const side_by_side_width = 1100
const width_around = 584
const height_around = 212

// Below this width the labels would crowd out the beds, so the whole drawing is scaled down
// instead.
const least_width = 840

pub data Room { width: Int, height: Int, is_phone: Bool = false }

pub fn in_window(window_width: Int, window_height: Int) -> Room {
  if window_width <= phone_width { return Room { width: 400, height: 500, is_phone: true } }
  if window_width < side_by_side_width { return Room { width: 940, height: 620 } }
  width = min(window_width - width_around, 1200)
  height = max(window_height - height_around, 420) * max(width, least_width) / width
  Room { width: max(width, least_width), height: min(height, 1000) }
}

expect in_window(1440, 900) == Room { width: 856, height: 688 }
expect in_window(1284, 712) == Room { width: 840, height: 600 }
expect in_window(390, 800).is_phone
