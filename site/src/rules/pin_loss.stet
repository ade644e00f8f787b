// Which pins the geologist means to give up by a change. All the others have to survive it.
import ./decisions { Link, Side }
import ./survey { Survey, keeps_pin }

pub type PinLoss = nothing | on_link(Link) | on_layer(side: Side, index: Size) | everything

pub spec fn loses_at_most(loss: PinLoss, was: Survey, now: Survey) -> Bool {
  every pin in was.decisions.pins { is_given_up(pin, loss) or survives(pin, was, now) }
}

spec fn is_given_up(pin: Link, loss: PinLoss) -> Bool {
  match loss {
    :nothing => false
    :on_link(link) => pin == link
    :on_layer(side, index) => pin.at(side) == index
    :everything => true
  }
}

// A pin keeps its place while its layers are corrected, and follows them when others come or go.
spec fn survives(pin: Link, was: Survey, now: Survey) -> Bool {
  if now.left.log.size() == was.left.log.size() and now.right.log.size() == was.right.log.size() {
    now.decisions.pins.has(pin)
  } else {
    keeps_pin(now, was, pin)
  }
}
