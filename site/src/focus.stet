// Moves the keyboard's focus, without moving the field from under a player's hand.
import browser

// The page only scrolls if none of the field is in view.
pub fn to_field() {
  field = document.get_element_by_id("field") else panic("the field is always drawn")
  box = field.get_bounding_client_rect()
  field.focus(prevent_scroll: box.bottom > 0.0 and box.top < F64(window.inner_height))
}
