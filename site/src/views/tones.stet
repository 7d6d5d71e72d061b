// Each cause has one color wherever it's drawn, which style.css gives to a class named for it.
import ../rules/causes { Cause, Finding }
import ../rules/jobs { Job }

pub table tone(cause: Cause?) -> Literal {
  none               => "restored"
  some(:worn_brush)  => "worn-brush"
  some(:robot)       => "robot"
  some(:stubborn)    => "stubborn"
  some(:dew)         => "dew"
  some(:storm)       => "storm"
  some(:lone_robot)  => "lone-robot"
  some(:unexplained) => "unexplained"
}

pub table job_tone(job: Job) -> Literal {
  :wash(_)            => tone(:stubborn)
  :send_another(_)    => tone(:lone_robot)
  :change_brush(_)    => tone(:worn_brush)
  :check(_)           => tone(:robot)
  :wait_for_dry_glass => tone(:dew)
  :finish_passes      => "interrupted"
}

// A bar in which each cause has its share, in the given order, and the restored sweeps come last.
// It's full when there are `total` findings.
pub view Stack(findings: [Finding], total: Int, order: [Cause] = Cause.all) {
  live causes: List<Cause?> = order.map(cause => some(cause)) + [none]

  <span class="stack-bar">
    for cause in @causes key tone(cause) {
      share = F64(findings.count(finding => finding.cause == cause)) / F64(max(1, total))
      <span class="tone-{tone(cause)}" style.width="{(100.0 * share).round_to(2)}%"></span>
    }
  </span>
}
