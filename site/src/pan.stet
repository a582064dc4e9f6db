// A box for a wide drawing. On a narrow screen it scrolls sideways, to keep one point in view.

// This matches the least width that style.css gives a drawing.
const drawing_pixels = 704.0

// `focus` is how far across the drawing that point is, from 0 to 1.
pub view Pan(id: Literal, focus: F64, children: view()) {
  task follow {
    restart on focus

    await next_draw()
    (window_width, _) = Window.size()
    left = focus * drawing_pixels - F64(window_width) / 2.0
    Window.scroll(id, left.to_int_clamped(0, 1000), 0)
  }

  <div id={id} class="scrolls">children()</div>
}
