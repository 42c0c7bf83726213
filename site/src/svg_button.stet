// A button in an SVG, which has to listen for its own keys.

// Like any other button, it's pressed once however long a key is held. Space presses it on the way
// up, since a press may move the focus to a button that a Space still held would press too.
pub view SvgButton(children: view(), on.press, ...g) {
  <g
    ...
    role="button"
    tabindex="0"
    on.click={on.press()}
    on.keydown={
      if event.key is "Enter" | " " { event.prevent_default() }
      if event.key == "Enter" and not event.repeat { on.press() }
    }
    on.keyup={if event.key == " " { on.press() }}
  >
    children()
  </g>
}

// The last child of an SvgButton, which shows while that has the keyboard's focus. It's white on a
// dark edge, so that one or the other stands out from any background.
pub view FocusRing(top: Int, width: Int, height: Int, radius: Int) {
  <g class="focus-ring">
    for is_edge in [true, false] {
      <rect class.edge={is_edge} x={-width / 2} y={top} width={width} height={height} rx={radius}/>
    }
  </g>
}
