// What comes of the setting that joins the shallowest rock of one hole to that of the other.
import ./borehole { Log }
import ./decisions { Link, Side }
import ./survey { Survey }

// Why the first rocks aren't joined. The geologist's pins and cuts outrank the setting.
pub type Reason = no_rock_in_either | no_rock_in(Side) | cut | crosses(pin: Link)

pub type Join = unasked | made(Link) | refused(Reason)

pub fn join(survey: Survey) -> Join {
  if survey.settings.always_join != :first_rock { return :unasked }
  link = match (first_in(survey.left.log), first_in(survey.right.log)) {
    (some(left), some(right)) => Link { left, right }
    (none, some(_)) => return :refused(:no_rock_in(:left))
    (some(_), none) => return :refused(:no_rock_in(:right))
    (none, none) => return :refused(:no_rock_in_either)
  }

  if survey.decisions.cuts.has(link) { return :refused(:cut) }
  if survey.decisions.pin_crossed_by(link) is some(pin) { return :refused(:crosses(pin)) }
  :made(link)
}

fn first_in(log: Log) -> Size? {
  log.layers.find_where(layer => layer.material.soil.is_rock())
}
