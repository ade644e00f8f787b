// The search for the best set of links. Nothing relies on it to keep the pins and cuts, or not to
// cross, since suggest.stet checks each link that it proposes.
import ./borehole { max_layers }
import ./decisions { Link }

// The limit keeps a chain's total from overflowing.
pub type Points = Int where 0 <= it <= 1000

pub data Candidate { link: Link, gain: Points }

// The best chain that ends at some candidate, and the candidate before that one.
data Ending { gain: Int, previous: Size? }

spec fn is_in_range(endings: [Ending]) -> Bool {
  every index, ending in endings { fits(ending, index) }
}

spec fn fits(ending: Ending, index: Size) -> Bool {
  0 <= ending.gain <= 1000 * (index + 1)
    and if ending.previous is some(previous) { previous < index }
}

// Returns the links that don't cross and gain the most, less `split_cost` for each link that shares
// a layer with the one above it. The candidates come in order of left layer and then right layer.
pub fn best(candidates: [Candidate], split_cost: Points) -> List<Link> {
  require candidates.size <= max_layers * max_layers
  claim never panics
  claim every link in result { candidates.any(candidate => candidate.link == link) }

  var endings = List<Ending>()
  for at, candidate in candidates {
    invariant endings.size == at and is_in_range(endings)

    endings.push(best_ending(candidate, candidates, endings, split_cost))
  }

  var links = List<Link>()
  best_gain = endings.map(ending => ending.gain).max() else return links
  var next = endings.find_where(ending => ending.gain == best_gain)
  while next is some(index) {
    links.push(candidates[index].link)
    next = endings[index].previous
  }

  links.reversed()
}

fn best_ending(
  last: Candidate,
  candidates: [Candidate],
  endings: [Ending],
  split_cost: Points,
) -> Ending {
  proved require endings.size < candidates.size <= max_layers * max_layers and is_in_range(endings)
  claim fits(result, endings.size)
  claim never panics

  var best_so_far = Ending { gain: last.gain, previous: none }
  for index, ending in endings {
    above = candidates[index].link
    if above.right > last.link.right { continue }
    is_split = above.left == last.link.left or above.right == last.link.right
    gain = ending.gain + last.gain - (if is_split { split_cost } else { 0 })
    if gain > best_so_far.gain { best_so_far = Ending { gain, previous: index } }
  }

  best_so_far
}
