// A bar in which each cause has its share, in its own color.
import ../rules/causes { Cause, Finding }
import ./tones { tone }

// The causes are in the given order, and the restored sweeps come last. It's full when there are
// `total` findings.
pub view StackBar(findings: [Finding], total: Int, order: [Cause] = Cause.all) {
  live causes: List<Cause?> = order.map(cause => some(cause)) + [none]

  <span class="stack-bar">
    for cause in @causes key tone(cause) {
      share = F64(findings.count(finding => finding.cause == cause)) / F64(max(1, total))
      <span class="tone-{tone(cause)}" style.width="{(100.0 * share).round_to(2)}%"></span>
    }
  </span>
}
