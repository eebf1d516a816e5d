import server/verbs

const crew_level = 1

// Each role includes those below it.
pub table Role | level: Int {
  runner       | 0
  crew         | crew_level
  staff        | 2
  organizer    | 3
}

// The caller of a route that's for the crew and those above them.
pub type Crew = verbs.HasRole<Text, crew_level>
