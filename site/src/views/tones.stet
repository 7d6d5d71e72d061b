// Each cause has one color wherever it's drawn, which style.css gives to a class named for it.
import ../rules/causes { Cause }
import ../rules/jobs { Job }

pub table tone(cause: Cause?) -> Literal {
  none               => "restored"
  some(:worn_brush)  => "worn-brush"
  some(:robot)       => "robot"
  some(:stubborn)    => "stubborn"
  some(:dew)         => "dew"
  some(:storm)       => "storm"
  some(:lone_robot)  => "lone-robot"
  some(:unexplained) => "unexplained"
}

pub table job_tone(job: Job) -> Literal {
  :wash(_)            => tone(:stubborn)
  :send_another(_)    => tone(:lone_robot)
  :change_brush(_)    => tone(:worn_brush)
  :check(_)           => tone(:robot)
  :wait_for_dry_glass => tone(:dew)
  :finish_passes      => "interrupted"
}
