// A button in an SVG, which has to listen for its own keys.

// Like any other button, it's pressed once however long a key is held. Space presses it on the way
// up, since a press may move the focus to a button that a Space still held would press too.
pub view SvgButton(children: view(), on.press, ...g) {
  <g
    ...
    role="button"
    tabindex="0"
    on.click={on.press()}
    on.keydown={
      if event.key is "Enter" | " " { event.prevent_default() }
      if event.key == "Enter" and not event.repeat { on.press() }
    }
    on.keyup={if event.key == " " { on.press() }}
  >
    children()
  </g>
}
