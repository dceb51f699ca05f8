// The set-up for a scene with skaters. Each stage builds on the last, as in
// `add_couple(new_program("L>R:1")).approved().learned()`.
import server/scenarios { TestClient }
import ./clients { Program, Skater, add_skater }

// A program, its coach and the two skaters who are cast in it.
pub data Couple { coach: TestClient, program: Program, lead: Skater, follow: Skater }

pub fn cast(program: Program, lead: Skater, follow: Skater) -> Couple {
  expect program.set_skaters(lead.id, follow.id).status() == 200
  Couple { coach: program.coach, program, lead, follow }
}

// Casts two new skaters, Scott as the lead and Tess as the follow.
pub fn add_couple(program: Program) -> Couple {
  cast(program, add_skater(program.coach, "scott"), add_skater(program.coach, "tess"))
}

pub fn Couple.approved(self) -> Couple {
  expect @program.approve().status() == 201
  self
}

// Both skaters learn version 1.
pub fn Couple.learned(self) -> Couple {
  for skater in [@lead, @follow] { expect @program.learn(skater).status() == 204 }
  self
}

pub fn Couple.skater(self, part: Str) -> Skater {
  if part == "lead" { @lead } else { @follow }
}
