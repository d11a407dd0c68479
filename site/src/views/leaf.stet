// The box that the words scroll in.
import browser

// It's a stop for Tab, which would otherwise jump over the words to the first button.
pub view Leaf(children: view()) {
  <article class="leaf" tabindex="0" aria-labelledby="hour">children()</article>
}

// The browser only scrolls the words while the focus is among them. This does so while it's
// anywhere else, and leaves it there.
pub fn scroll_by_key(event: KeyEvent) {
  leaf = document.element("article.leaf")
  if leaf.matches(":focus-within") or event.alt or event.meta { return }

  // These are Chromium's own strides, in pixels.
  (line, page, whole) = (40, leaf.client_height * 7 / 8, leaf.scroll_height)
  distance = match event.key {
    "End" => whole
    "Home" => -whole
    _ if event.ctrl => return
    "PageDown" => page
    "PageUp" => -page
    " " => if event.shift { -page } else { page }
    "ArrowDown" => line
    "ArrowUp" => -line
    else => return
  }

  // In a very low window it's the whole page that scrolls, which is left to the browser.
  before = leaf.scroll_top
  leaf.scroll_by(0, distance)
  if leaf.scroll_top != before { event.prevent_default() }
}
