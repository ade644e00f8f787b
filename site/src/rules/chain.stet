// The search for the best set of links. Nothing relies on it to keep the rules, since suggest.stet
// checks each link that it proposes.
import ./decisions { Link }

pub data Candidate { link: Link, gain: Int }

// The best chain that ends at some candidate, and the candidate before that one.
data Ending { gain: Int, previous: Size? }

// Returns the links that don't cross and gain the most, less `split_cost` for each link that shares
// a layer with the one above it. The candidates come in order of left layer and then right layer.
pub fn best(candidates: [Candidate], split_cost: Int) -> List<Link> {
  var endings = List<Ending>()
  for candidate in candidates {
    endings.push(best_ending(candidate, candidates, endings, split_cost))
  }

  var links = List<Link>()
  best_gain = endings.map(ending => ending.gain).max() else return links
  var next = endings.find_where(ending => ending.gain == best_gain)
  while next is some(index) {
    links.push(candidates[index].link)
    next = endings[index].previous
  }

  links.reversed()
}

fn best_ending(
  last: Candidate,
  candidates: [Candidate],
  endings: [Ending],
  split_cost: Int,
) -> Ending {
  var best_so_far = Ending { gain: last.gain, previous: none }
  for index, ending in endings {
    above = candidates[index].link
    if above.right > last.link.right { continue }
    is_split = above.left == last.link.left or above.right == last.link.right
    gain = ending.gain + last.gain - (if is_split { split_cost } else { 0 })
    if gain > best_so_far.gain { best_so_far = Ending { gain, previous: index } }
  }

  best_so_far
}
