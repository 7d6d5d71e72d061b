// Which sweeps are selected. Every chart, and the farm plan, asks the same Selection.
import ./causes { Finding }
import ./groups { Facet, Group }
import ./jobs { Job }

// A lasso holds the ids of the recoveries that it caught.
pub type Scope = weak | everything | lassoed(Set<Int>) | job(Job)

// A selected sweep is in the scope, and in every one of the filters.
pub data Selection { scope: Scope = :weak, filters: List<Group> = [] }

pub fn Selection.has(self, finding: Finding) -> Bool {
  @is_in_scope(finding) and @filters.all(group => group.has(finding))
}

pub fn Selection.among(self, findings: [Finding]) -> List<Finding> {
  findings.filter(finding => @has(finding))
}

fn Selection.is_in_scope(self, finding: Finding) -> Bool {
  match @scope {
    :weak => finding.recovery.is_weak()
    :everything => true
    :lassoed(ids) => ids.has(finding.recovery.id())
    :job(job) => job.has(finding)
  }
}

// A loop that doesn't add to earlier ones starts afresh, so that no filter hides what it caught.
pub fn Selection.lasso(edit self, caught: [Int], adds: Bool) {
  // Adding a loop never loses what an earlier one caught, and nothing else comes in with it.
  claim @scope is :lassoed(_) and every id: Int {
    has_caught(@scope, id) == (caught.has(id) or (adds and has_caught(old @scope, id)))
  }

  claim if adds { @filters == old @filters } else { @filters.is_empty() }

  var ids = Set.of(caught)
  if adds and @scope is :lassoed(earlier) {
    for id in earlier { ids.add(id) }
  }

  @scope = :lassoed(ids)
  if not adds { @filters = [] }
}

spec fn has_caught(scope: Scope, id: Int) -> Bool { scope is :lassoed(ids) and ids.has(id) }

// Filters by this group in place of any other of its facet, or stops if it already does.
pub fn Selection.toggle(edit self, group: Group) {
  claim @filters.has(group) == not (old @filters).has(group)
  claim every other: Group {
    if other != group {
      @filters.has(other) == ((old @filters).has(other) and other.facet() != group.facet())
    }
  }

  claim identical(@scope, old @scope)

  was_on = @filters.has(group)
  @filters.retain(other => other.facet() != group.facet())
  if not was_on { @filters.push(group) }
}

pub fn Selection.ignoring(self, facet: Facet) -> Selection {
  Selection { scope: @scope, filters: @filters.filter(group => group.facet() != facet) }
}

// A bar of a chart: the group's selected sweeps, out of all that it could have had.
pub data Tally { group: Group, selected: List<Finding>, total: Int } where selected.size <= total

// A chart ignores its own filter, so that its other bars can still be compared and chosen. The
// other charts' filters narrow the totals too, so with Mizar chosen, a bar is out of Mizar's
// sweeps.
pub fn Selection.tallies(self, facet: Facet, findings: [Finding]) -> List<Tally> {
  others = @ignoring(facet)
  conditions = others.ignoring(:cause).filters
  pool = findings.filter(finding => conditions.all(group => group.has(finding)))
  facet.groups().map(group => {
    members = pool.filter(finding => group.has(finding))
    Tally { group, selected: others.among(members), total: members.size }
  })
}
