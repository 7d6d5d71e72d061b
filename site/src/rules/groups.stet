// The ways of sorting sweeps into groups, for the charts.
import ./causes { Cause, Finding }
import ./farm { Robot }

pub table BrushAge | label: Str {
  fresh            | "0–14 nights"
  used             | "15–29 nights"
  overdue          | "30–44 nights"
  worn             | "45–59 nights"
  bald             | "60+ nights"
}

pub table Dew | label: Str {
  dry         | "No dew"
  damp        | "1–2 hours"
  wet         | "3–4 hours"
  soaked      | "5+ hours"
}

table brush_age_of(nights: Size) -> BrushAge {
  0..=14  => :fresh
  15..=29 => :used
  30..=44 => :overdue
  45..=59 => :worn
  else    => :bald
}

table dew_of(hours: Size) -> Dew {
  0     => :dry
  1..=2 => :damp
  3..=4 => :wet
  else  => :soaked
}

// Each chart shows one facet, and has a bar for each of its groups.
pub type Facet = robot | brush | dew | cause
pub type Group = robot(Robot) | brush(BrushAge) | dew(Dew) | cause(Cause)

pub fn Facet.groups(self) -> List<Group> {
  match self {
    :robot => Robot.all.map(robot => Group.robot(robot))
    :brush => BrushAge.all.map(age => Group.brush(age))
    :dew => Dew.all.map(dew => Group.dew(dew))
    :cause => Cause.all.map(cause => Group.cause(cause))
  }
}

pub fn Group.facet(self) -> Facet {
  match self {
    :robot(_) => :robot
    :brush(_) => :brush
    :dew(_) => :dew
    :cause(_) => :cause
  }
}

pub fn Group.label(self) -> Text {
  match self {
    :robot(robot) => robot.label
    :brush(age) => age.label
    :dew(dew) => dew.label
    :cause(cause) => cause.label
  }
}

pub fn Group.has(self, finding: Finding) -> Bool {
  match self {
    :robot(robot) => finding.recovery.robot == robot
    :brush(age) => brush_age_of(finding.recovery.brush_age) == age
    :dew(dew) => dew_of(finding.recovery.dew_hours) == dew
    :cause(cause) => finding.cause == cause
  }
}
