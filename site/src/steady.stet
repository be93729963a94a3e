// Scrolling that can leave a pressed button under the pointer. Window.scroll_into_view won't do,
// since it also pans a window that's zoomed in, and a page can't pan it back.
import browser
import ./act { Hand }
import ./game

// Runs `work`, and leaves the element where it was in the window, if it's still on the page.
pub fn keep_in_place(id: Str, work: fn()) {
  top = top_of(id)

  // The browser's own way of keeping its place in the clues can pan a zoomed window too.
  document.document_element.style.set_property("overflow-anchor", "none")
  await work()
  if document.get_element_by_id(id) is not none { put_back(id, top) }
  document.document_element.style.set_property("overflow-anchor", none)
}

// This scrolls the chart sideways, and never the page.
pub fn show_cell(hand: Hand) {
  chart = document.element("div#chart")
  (cell, frame) = (box_of("cell-{hand}"), box_of("chart"))
  chart.scroll_left += overhang(
    cell.left - frame.left - pixels(chart, "scroll-padding-left"),
    cell.right - frame.right + pixels(chart, "scroll-padding-right"),
  )
}

pub fn show_list() {
  count = document.element("p#route-count")
  box = box_of("route-count")
  distance = overhang(
    box.top - pixels(count, "scroll-margin-top"),
    box.bottom - window.inner_height + pixels(count, "scroll-margin-bottom"),
  )

  window.scroll_by(0, distance)

  // In a narrow window, a long remark can make the chart cover more than the margin allows for.
  (list, desk) = (box_of("routes"), box_of("desk"))
  if desk.right > list.left {
    window.scroll_by(0, max(min(list.bottom - desk.top, list.top), 0.0))
  }
}

// Scrolls the page as little as it takes to bring the element back to `top`. That can take several
// steps, since the chart may stick to the window for part of the way.
fn put_back(id: Str, top: F64) {
  direction = if top_of(id) > top { 1.0 } else { -1.0 }
  while (top_of(id) - top) * direction > 0.5 {
    from = window.scroll_y
    to = from + top_of(id) - top

    // A list that has shrunk may have left the page too short to scroll that far.
    document.body.style.set_property("min-height", "calc(100dvh + {to}px)")
    window.scroll_to(window.scroll_x, to)
    if window.scroll_y == from { return }
  }
}

task restore_page_height {
  restart on game.bill

  document.body.style.set_property("min-height", none)
}

// How far to scroll to show something, given how far each of its ends is past that end of the
// frame.
fn overhang(start: F64, end: F64) -> F64 {
  if start < 0.0 { start } else { max(end, 0.0) }
}

fn top_of(id: Str) -> F64 { box_of(id).top }

fn box_of(id: Str) -> DOMRect { document.element("#{id}").get_bounding_client_rect() }

fn pixels(element: Element, property: Str) -> F64 {
  window.get_computed_style(element).get_property_value(property).strip_suffix("px")?.to_float()
    else panic("{property} isn't a length")
}
