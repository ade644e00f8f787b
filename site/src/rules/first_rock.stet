// What comes of the setting that joins the shallowest rock of one hole to that of the other.
import ./borehole { Log }
import ./decisions { Link, Side }
import ./likeness
import ./survey { Survey }

// Why the first rocks aren't joined. The geologist's pins and cuts outrank the setting.
pub type Reason = no_rock_in_either | no_rock_in(Side) | cut | crosses(pin: Link)

pub type Join = unasked | made(Link) | refused(Reason)

pub fn join(survey: Survey) -> Join {
  claim never panics
  claim (result == :unasked) == (survey.settings.always_join is none)
  claim if result is :refused(reason) { is_true(reason, survey) }
  claim if result is :made(link) {
    is_pair(survey, link)
      and not survey.decisions.cuts.has(link)
      and every pin in survey.decisions.pins { not pin.crosses(link) }
  }

  if survey.settings.always_join != :first_rock { return :unasked }
  link = match (first_in(survey.left.log), first_in(survey.right.log)) {
    (some(left), some(right)) => Link { left, right }
    (none, some(_)) => return :refused(:no_rock_in(:left))
    (some(_), none) => return :refused(:no_rock_in(:right))
    (none, none) => return :refused(:no_rock_in_either)
  }

  if survey.decisions.cuts.has(link) { return :refused(:cut) }
  if survey.decisions.pin_crossed_by(link) is some(pin) { return :refused(:crosses(pin)) }
  :made(link)
}

// Whether two layers are connected only because they're the first rocks.
pub fn accounts_for(survey: Survey, link: Link) -> Bool {
  join(survey) == :made(link)
    and not survey.decisions.pins.has(link)
    and likeness.of(survey, link).total < survey.settings.least_match
}

fn first_in(log: Log) -> Size? {
  log.layers.find_where(layer => layer.material.soil.is_rock())
}

// The link is between the shallowest rock of each hole.
pub spec fn is_pair(survey: Survey, link: Link) -> Bool {
  is_first(survey.left.log, link.left) and is_first(survey.right.log, link.right)
}

spec fn is_first(log: Log, layer: Size) -> Bool {
  layer < log.layers.size
    and every i in 0..=layer { log.layers[i].material.soil.is_rock() == (i == layer) }
}

spec fn has_rock(log: Log) -> Bool {
  any layer in log.layers { layer.material.soil.is_rock() }
}

pub spec fn is_true(reason: Reason, survey: Survey) -> Bool {
  (left, right) = (has_rock(survey.left.log), has_rock(survey.right.log))
  match reason {
    :no_rock_in_either => not left and not right
    :no_rock_in(side) => left == (side == :right) and right == (side == :left)
    :cut => left and right and every link: Link {
      if is_pair(survey, link) { survey.decisions.cuts.has(link) }
    }
    :crosses(pin) => left and right and survey.decisions.pins.has(pin) and every link: Link {
      if is_pair(survey, link) { pin.crosses(link) }
    }
  }
}
