// If the first press of a double click takes its own button away, the rest lands on whatever has
// come in its place. Stet drops such a click for half a second, but its press would still move the
// focus, and a slow double click takes longer than that.
import browser

// What the first press of the latest click was on.
var first_pressed: Node? = none

pub fn ignore_strays(room: HTMLElement) {
  room.on_mousedown(event => {
    if event.detail == 1 { @first_pressed = event.target?.as<Node>() }
    ignore_if_stray(event)
  })

  room.on_click(event => ignore_if_stray(event), capture: true)
}

fn ignore_if_stray(event: MouseEvent) {
  if event.detail > 1 and @first_pressed is some(node) and not node.is_connected {
    event.prevent_default()
    event.stop_propagation()
  }
}
