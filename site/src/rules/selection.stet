// Which sweeps are selected. Every chart, and the farm plan, asks the same Selection.
import ./causes { Finding }

// A lasso holds the ids of the recoveries that it caught.
pub type Scope = weak | everything | lassoed(Set<Int>)

pub data Selection { scope: Scope = :weak }

pub fn Selection.has(self, finding: Finding) -> Bool {
  match @scope {
    :weak => finding.recovery.is_weak()
    :everything => true
    :lassoed(ids) => ids.has(finding.recovery.id())
  }
}

// A loop takes the place of what was selected, unless it adds to earlier loops.
pub fn Selection.lasso(edit self, caught: [Int], adds: Bool) {
  var ids = Set.of(caught)
  if adds and @scope is :lassoed(earlier) {
    for id in earlier { ids.add(id) }
  }

  @scope = :lassoed(ids)
}
