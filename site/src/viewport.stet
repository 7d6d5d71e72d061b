// Takes the page and the keyboard's focus to a panel, and keeps both clear of the selection's bar.
import browser
import page

// These are selectors. The tables have no heading, so the open one's tab stands in.
pub table Panel | whole: Str | heading: Str {
  plan          | "#plan"    | "#plan h2"
  history       | "#history" | "#history .history h2"
  tables        | "#tables"  | "#tables [role=tab][aria-selected=true]"
}

const keyboard_focus = "main > :not(.selection-bar) :focus-visible"

pub action go_to(panel: Panel) {
  restart if running

  // The same press may have given the bar another line, which its observer would see too late.
  await next_draw()
  measure_bar()
  bring_into_view(panel.whole)

  // A panel that's taller than the window may have only its foot in view.
  bring_into_view(panel.heading)
  Window.focus_match(panel.heading, 0)
}

// The bar wraps as filters are added or the window narrows, and may grow over the focus.
pub fn watch_bar(bar: HTMLElement) {
  ResizeObserver(_ => {
    measure_bar()
    if is_behind_bar(keyboard_focus) { bring_into_view(keyboard_focus) }
  }).observe(bar)
}

// style.css keeps this much room at the top of the window whenever the page is scrolled for
// someone.
fn measure_bar() {
  bar = page.rect(".selection-bar") else return
  document.document_element.style.set_property("--bar-height", "{bar.height}px")
}

fn is_behind_bar(selector: Str) -> Bool {
  page.rect(selector) is some(box)
    and page.rect(".selection-bar") is some(bar)
    and box.overlaps(bar)
}

fn bring_into_view(selector: Str) {
  if document.query_selector(selector) is some(element) {
    element.scroll_into_view(block: :nearest)
  }
}
