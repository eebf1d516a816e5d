// Each role includes those below it.
pub table Role | level: Int {
  runner       | 0
  crew         | 1
  staff        | 2
  organizer    | 3
}
