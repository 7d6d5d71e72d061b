// Takes the page to a panel, and the keyboard's focus with it.

// The focus goes to a panel's heading. The tables have none, so there it's the open one's tab.
pub table Panel | id: Str   | heading: Str {
  plan          | "plan"    | "#plan h2"
  history       | "history" | "#history .history h2"
  tables        | "tables"  | "#tables [role=tab][aria-selected=true]"
}

pub fn go_to(panel: Panel) {
  Window.scroll_into_view(panel.id)
  Window.focus_match(panel.heading, 0)
}
