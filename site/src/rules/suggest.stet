// Suggests which layers continue from one hole to the other.
import ./borehole { max_layers }
import ./chain { Candidate }
import ./decisions { Link }
import ./first_rock
import ./likeness
import ./survey { Survey }

// The links are in order from the ground down, in both holes at once, and none is repeated.
pub spec fn is_top_down(links: [Link]) -> Bool {
  every lower in 0..links.size {
    every upper in 0..lower {
      links[upper].left <= links[lower].left
        and links[upper].right <= links[lower].right
        and links[upper] != links[lower]
    }
  }
}

spec fn is_good_enough(survey: Survey, link: Link) -> Bool {
  likeness.of(survey, link).total >= survey.settings.least_match
}

pub fn connections(survey: Survey) -> List<Link> {
  claim every a in result {
    every b in result { not a.crosses(b) }
  }

  claim every pin in survey.decisions.pins { result.has(pin) }
  claim every cut in survey.decisions.cuts { not result.has(cut) }
  claim if first_rock.join(survey) is :made(link) { result.has(link) }
  claim every link in result { survey.has_layers_of(link) }
  claim is_top_down(result)
  claim never panics

  // Only the geologist can connect a poor match, by a pin or by asking to join the first rock.
  claim every link in result {
    survey.decisions.pins.has(link)
      or (survey.settings.always_join == :first_rock and first_rock.is_pair(survey, link))
      or is_good_enough(survey, link)
  }

  var links = List<Link>()
  for link in anchors_of(survey) { add(edit links, link) }
  for link in proposal(survey) {
    is_allowed = survey.has_layers_of(link) and not survey.decisions.cuts.has(link)
    if is_allowed and not links.any(other => other.crosses(link)) { add(edit links, link) }
  }

  links
}

// The links that the others are suggested round.
fn anchors_of(survey: Survey) -> List<Link> {
  var anchors = survey.decisions.pins
  if first_rock.join(survey) is :made(link) { anchors.push(link) }
  anchors
}

fn add(edit links: List<Link>, link: Link) {
  proved require is_top_down(links) and not links.any(other => other.crosses(link))
  claim is_top_down(links)
  claim every other: Link {
    links.has(other) == (other == link or (old links).has(other))
  }

  if links.has(link) { return }
  index = links.find_where(other => other.left > link.left or other.right > link.right)
  links.insert(index else links.size, link)
}

// This is more than any split costs, so the best chain goes through every anchor.
const anchor_gain = 1000

fn proposal(survey: Survey) -> List<Link> { chain.best(candidates(survey), split_cost(survey)) }

// A split costs a little over half of what a perfect link gains. So it takes a good match to
// suggest one, and a zigzag, which is two splits for the sake of one link, never pays.
fn split_cost(survey: Survey) -> Int { (101 - survey.settings.least_match) / 2 + 1 }

fn candidates(survey: Survey) -> List<Candidate> {
  claim result.size <= max_layers * max_layers
  claim never panics
  claim every it in result {
    survey.has_layers_of(it.link)
      and (anchors_of(survey).has(it.link) or is_good_enough(survey, it.link))
  }

  anchors = anchors_of(survey)
  var found = List<Candidate>()
  for left in 0..survey.left.log.size() {
    invariant found.size <= left * max_layers

    for right in 0..survey.right.log.size() {
      link = Link { left, right }
      gain = gain_of(survey, anchors, link)
      if gain > 0 { found.push(Candidate { link, gain }) }
    }
  }

  found
}

fn gain_of(survey: Survey, anchors: [Link], link: Link) -> Int {
  if anchors.has(link) { return anchor_gain }
  if survey.decisions.cuts.has(link) or anchors.any(anchor => anchor.crosses(link)) { return 0 }

  // A pair that just reaches the least match is still worth a link.
  likeness.of(survey, link).total - survey.settings.least_match + 1
}
