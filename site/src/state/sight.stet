// What the player sees under the pointer. It asks the browser, so that it agrees with a click.
import browser
import ../rules/landing { Sight }
import ../rules/plugs { Plug }
import ../rules/wiring { InputIndex, NodeId, Socket }

pub fn under(event: PointerEvent) -> Sight {
  top_first = document.elements_from_point(event.client_x, event.client_y)
  if top_first.first()?.closest(".board") is none { return :no_board }
  card = top_first.first_where(it => it.matches(".node")).map(it => node_of(it))
  if top_first.first_where(it => it.matches(".plug")) is some(button) {
    return :plug(plug_of(button), over: card)
  }

  if card is some(id) { :card(id) } else { :bare_board }
}

fn node_of(element: browser.Element) -> NodeId {
  id = element.closest(".node")?.get_attribute("data-node")?.to_int() else panic("a card has an id")
  NodeId(id)
}

fn plug_of(button: browser.Element) -> Plug {
  input = button.get_attribute("data-input")?.to_int() else return :output(node_of(button))
  :input(Socket { node: node_of(button), input: InputIndex(input) })
}
