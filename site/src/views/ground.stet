// The farm from above: its blocks, the haul road between them, and the wadi that cuts one off.
import ../inspector
import ../rules/farm { Row, block_count, block_name, row_name }

pub view Ground(strip: view(Row)) {
  <div class="ground">
    <svg viewBox="0 0 100 100" preserveAspectRatio="none" aria-hidden="true">
      <path class="dune" d="M0 14 Q16 2 34 9 T70 5 T100 12 M0 92 Q20 99 38 93 T66 98"/>
      <path class="wadi" d="M72.5 101 Q74.6 90 73.6 78 T74.4 60 Q75.6 54.6 86 54.8 T101 54"/>
      <path class="road" d="M0 48.5 H100"/>
      <path class="road-line" d="M0 48.5 H100"/>
    </svg>
    <span class="place road-name">"Haul road"</span>
    <span
      class="place reference"
      data-tip="Washed by hand every morning, so it shows what a clean row would make"
    >
      "Reference panel"
    </span>
    <span class="place wadi-name">"Wadi"</span>
    for block in 0..block_count {
      <div class="block block-{block}" role="group" aria-label="Block {block_name(block)}">
        for row in farm.rows_in(block) { strip(row) }
      </div>
    }
  </div>
}

// A row of panels, which opens its history. Its children are drawn on the glass.
pub view RowButton(row: Row, tip: Str, is_faded: Bool = false, children: view()) {
  <button
    class="plain strip"
    class.quiet={is_faded}
    aria-label="Row {row_name(row)}"
    aria-current={if inspector.row == row { "true" }}
    data-tip={tip}
    on.click={inspector.open(row)}
  >
    <span class="name">{row_name(row)}</span>
    <span class="glass">children()</span>
  </button>
}
