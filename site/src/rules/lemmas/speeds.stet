// Steps toward the proofs about an average speed.
part of speeds

// If no bed is slower than `limit`, then neither is their exact average, and likewise for faster.
proof fn average_keeps_to(beds: [Bed], limit: Int) {
  claim if beds.all(bed => bed.speed is some(own) and own >= limit) { excess(beds, limit) >= 0 }

  claim if beds.all(bed => bed.speed is some(own) and own <= limit) { excess(beds, limit) <= 0 }

  if beds.last() is some(last) and last.speed is some(speed) {
    above = beds[..beds.size - 1]
    average_keeps_to(above, limit)

    // The last bed adds to the excess just as its own speed exceeds the limit.
    prove excess(beds, limit)
      == excess(above, limit) * speed
        + (last.base_cm - last.top_cm) * scale(above) * (speed - limit)
  }
}

// This is positive if the beds' exact average is over the limit, and negative if it's under.
spec fn excess(beds: [Bed], limit: Int) -> Int {
  thickness_of(beds) * scale(beds) - limit * scaled_time(beds)
}

proof fn average_is_within(beds: [Bed], speed: Int) {
  require beds.all(bed => bed.speed is not none) and is_average(speed, beds)
  claim is_within(speed, beds)

  average_keeps_to(beds, speed + 1)
  average_keeps_to(beds, speed - 1)
}

// The beds that begin above a depth leave no gap either, so their thickness is their last base.
pub proof fn upper_beds_reach(beds: [Bed], end_cm: Int, depth_cm: Int) {
  require reach_to(beds, end_cm)

  spec upper = beds.filter(bed => bed.top_cm < depth_cm)
  claim thickness_of(upper) == (upper.last()?.base_cm else 0)
  claim if end_cm <= depth_cm { thickness_of(upper) == end_cm }

  if beds.last() is some(last) {
    upper_beds_reach(beds[..beds.size - 1], last.top_cm, depth_cm)
  }
}
