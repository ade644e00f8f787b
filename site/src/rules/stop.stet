// The layers of the deeper hole that lie under where the other one stopped. That hole says nothing
// about them, so they mustn't rise toward its bottom.
import ./decisions { Link, Side }
import ./survey { Survey }

// The first of a hole's layers that's below the other's stop, or the log's size if none is.
pub fn first_below(survey: Survey, links: [Link], side: Side) -> Size {
  spec own = survey.hole(side).log
  claim result <= own.size()
  claim every layer in 0..own.size() {
    (layer >= result)
      == (own.top(layer) >= survey.hole(side.other()).log.depth()
        and links.all(link => link.at(side) < layer))
  }

  (log, stop_cm) = (survey.hole(side).log, survey.hole(side.other()).log.depth())
  for layer in 0..log.size() {
    if log.top(layer) >= stop_cm and links.all(link => link.at(side) < layer) { return layer }
  }

  log.size()
}
