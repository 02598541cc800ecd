// What the player sees under the pointer. It asks the browser, so that it agrees with a click.
import browser
import ../rules/layout { Plug, Sight }
import ../rules/wiring { InputIndex, NodeId, Socket }

// Returns none if the board isn't showing there.
pub fn under(event: PointerEvent) -> Sight? {
  top_first = document.elements_from_point(event.client_x, event.client_y)
  if top_first.first()?.closest(".board") is none { return none }
  var seen = Sight {}
  if top_first.first_where(it => it.matches(".plug")) is some(dot) { seen.dot = plug_of(dot) }
  if top_first.first_where(it => it.matches(".node")) is some(card) { seen.card = node_of(card) }
  seen
}

fn node_of(element: browser.Element) -> NodeId {
  id = element.closest(".node")?.get_attribute("data-node")?.to_int() else panic("a card has an id")
  NodeId(id)
}

fn plug_of(dot: browser.Element) -> Plug {
  input = dot.get_attribute("data-input")?.to_int() else return :output(node_of(dot))
  :input(Socket { node: node_of(dot), input: InputIndex(input) })
}
