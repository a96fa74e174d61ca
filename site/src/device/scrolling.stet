// Keeps a replay's place in view in a long list.
import page

const room_above_row = 56.0

// Once the page has been drawn, scrolls the list with this id to the row that a CSS selector finds
// in it, if there is one. Only the list is scrolled, so that the phone stays in view.
pub fn scroll_to_row(list_id: Str, selector: Str) {
  await next_draw()
  first = page.rect("#{list_id} > :first-child") else return
  row = page.rect("#{list_id} {selector}") else return
  Window.scroll(list_id, 0, (row.y - first.y - room_above_row).to_int_clamped(0, 1_000_000))
}
