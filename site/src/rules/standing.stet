// Where a pair of layers stands in the section.
import ./decisions { Link }
import ./section { Section }
import ./survey { Survey }

pub table Standing | label: Str {
  pinned           | "Pinned"
  suggested        | "Suggested"
  cut              | "Cut"
  apart            | "Not connected"
}

pub fn of(link: Link, survey: Survey, section: Section) -> Standing {
  if survey.decisions.pins.has(link) { return :pinned }
  if survey.decisions.cuts.has(link) { return :cut }
  if section.has(:connects(link)) { :suggested } else { :apart }
}
