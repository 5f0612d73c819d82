// A button that moves the story on.

// The rest of a double click does nothing here, wherever the first click fell. Stet drops it by
// itself only on a different control, and only for half a second.
pub view Onward(on.press, children: view(), ...button) {
  <button ... on.click={if event.click_count <= 1 { on.press() }}>
    children()
  </button>
}
