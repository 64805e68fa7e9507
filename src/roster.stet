// Which stations can be counted on.

pub table Standing | description: Str {
  sound            | "can be counted on again"
  silent           | "has gone silent"
  poor_sky         | "shares too few satellites with the summit"
  low_battery      | "hasn't the battery to get its minutes"
  too_late         | "can't get its minutes before the turnaround"
}
