// Scrolling that can leave a pressed button under the pointer. Window.scroll_into_view won't do,
// since it also pans a window that's zoomed in, and a page can't pan it back. Elements are
// given by their ids.
import browser

// Runs `work`, and leaves the element where it was in the window, if it's still on the page.
pub fn keep_in_place(id: Str, work: fn()) {
  top = top_of(id)

  // The browser's own way of keeping its place in the page can pan a zoomed window too.
  document.document_element.style.set_property("overflow-anchor", "none")
  await work()
  if document.get_element_by_id(id) is not none { put_back(id, top) }
  document.document_element.style.set_property("overflow-anchor", none)
}

// Scrolls the element's frame, and never the page. It keeps clear of the frame's scroll padding.
pub fn scroll_sideways_to(id: Str, within: Str) {
  scroller = element_of(within)
  (box, frame) = (box_of(id), box_of(within))
  scroller.scroll_left += overhang(
    box.left - frame.left - pixels(scroller, "scroll-padding-left"),
    box.right - frame.right + pixels(scroller, "scroll-padding-right"),
  )
}

// Scrolls up or down to show the element, and its scroll margin.
pub fn scroll_page_to(id: Str) {
  (element, box) = (element_of(id), box_of(id))
  distance = overhang(
    box.top - pixels(element, "scroll-margin-top"),
    box.bottom - window.inner_height + pixels(element, "scroll-margin-bottom"),
  )

  window.scroll_by(0, distance)
}

// Scrolls down until the element is above the cover, or at the top of the window. A cover that's
// off to the element's left is ignored.
pub fn scroll_page_to_uncover(id: Str, cover: Str) {
  (box, covering) = (box_of(id), box_of(cover))
  if covering.right > box.left {
    window.scroll_by(0, max(min(box.bottom - covering.top, box.top), 0.0))
  }
}

// Scrolls the page as little as it takes to bring the element back to `top`. That can take several
// steps, since the element may stick to the window for part of the way.
fn put_back(id: Str, top: F64) {
  direction = if top_of(id) > top { 1.0 } else { -1.0 }
  while (top_of(id) - top) * direction > 0.5 {
    from = window.scroll_y
    to = from + top_of(id) - top

    // Something that has shrunk may have left the page too short to scroll that far.
    document.body.style.set_property("min-height", "calc(100dvh + {to}px)")
    window.scroll_to(window.scroll_x, to)
    if window.scroll_y == from { return }
  }
}

// Takes away any blank space that `keep_in_place` has added at the end of the page.
pub fn remove_added_height() { document.body.style.set_property("min-height", none) }

// How far to scroll to show something, given how far each of its ends is past that end of the
// frame.
fn overhang(start: F64, end: F64) -> F64 {
  if start < 0.0 { start } else { max(end, 0.0) }
}

fn top_of(id: Str) -> F64 { box_of(id).top }

fn box_of(id: Str) -> DOMRect { element_of(id).get_bounding_client_rect() }

fn element_of(id: Str) -> Element { document.element("#{id}") }

fn pixels(element: Element, property: Str) -> F64 {
  window.get_computed_style(element).get_property_value(property).strip_suffix("px")?.to_float()
    else panic("{property} isn't a length")
}
