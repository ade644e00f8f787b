// What comes of the setting that joins the shallowest rock of one hole to that of the other.
import ./borehole { Log }
import ./decisions { Link, Side }
import ./likeness
import ./survey { Survey }

// Why the first rocks aren't joined. The geologist's pins and cuts outrank the setting.
pub type Reason = no_rock_in_either | no_rock_in(Side) | cut | crosses(pin: Link)

pub type Join = unasked | made(Link) | refused(Reason)

pub fn join(survey: Survey) -> Join {
  if survey.settings.always_join != :first_rock { return :unasked }
  link = match (first_in(survey.left.log), first_in(survey.right.log)) {
    (some(left), some(right)) => Link { left, right }
    (none, some(_)) => return :refused(:no_rock_in(:left))
    (some(_), none) => return :refused(:no_rock_in(:right))
    (none, none) => return :refused(:no_rock_in_either)
  }

  if survey.decisions.cuts.has(link) { return :refused(:cut) }
  if survey.decisions.pin_crossed_by(link) is some(pin) { return :refused(:crosses(pin)) }
  :made(link)
}

// Whether two layers are connected only because they're the first rocks.
pub fn accounts_for(survey: Survey, link: Link) -> Bool {
  join(survey) == :made(link)
    and not survey.decisions.pins.has(link)
    and likeness.of(survey, link).total < survey.settings.least_match
}

fn first_in(log: Log) -> Size? {
  log.layers.find_where(layer => layer.material.soil.is_rock())
}
