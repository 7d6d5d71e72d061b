// The tooltips. Stet's reads an element's `data-tip` just once, so it's started afresh whenever the
// page has changed under it.
import browser
import widgets/tooltips

pub view Tips() {
  var restarts = 0

  // A tooltip's opening is a change too, and its words may have grown old during the delay.
  task watch_page {
    MutationObserver(_ => if is_out_of_date() { @restarts += 1 })
      .observe(document, subtree: true, child_list: true, attribute_filter: ["data-tip"])
  }

  <tooltips.Tooltips key={@restarts} delay={120ms}/>
}

fn is_out_of_date() -> Bool {
  (shown, _) = Window.find("[role=tooltip]", "").first() else return false
  not Window.find("[data-tip]:is(:hover, :focus)", "data-tip").any(((tip, _)) => tip == shown)
}
