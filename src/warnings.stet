// Chooses what the tailor is told along with an export.
import ./export { HeldBack, Sheet }
import ./pattern { Impossible, Pattern, Problem, Stray }

pub type Warning = no_piece | held_back(HeldBack) | stray(Stray) | problem(Problem)

// What was left out comes first, and then what's wrong with the pieces that were written.
pub fn about(sheet: Sheet, source: Pattern) -> List<Warning> {
  problems = source.problems().filter(problem => problem.is_in(sheet.size))
  if not sheet.plots.is_empty() {
    misfits = problems.filter(problem => problem is :mismatch(_) | :short_dart(_))
    return omissions(sheet.held_back, problems, source) + misfits.map(each => Warning.problem(each))
  }

  // With nothing written, one piece's reason is enough.
  var warnings = omissions(sheet.held_back.first_items(1), problems, source)
  if sheet.held_back.is_empty() { warnings.insert(0, :no_piece) }
  warnings
}

// These pieces with their reasons, and then the strays, in the order of their steps. A seam that
// has been given as a reason isn't mentioned again.
fn omissions(held_back: [HeldBack], problems: [Problem], source: Pattern) -> List<Warning> {
  given = held_back.map(held => held.cause.fault)
  var strays = List<Stray>()
  for problem in problems {
    match problem {
      :impossible(Impossible { fault, .. }) => if fault.reason is :stray(edges)
          and not given.has(fault) {
        strays.push(Stray { step: fault.step, edges })
      }
      :stray_dart(dart) => strays.push(dart)
      :mismatch(_) | :short_dart(_) => {}
    }
  }

  strays.sort_by(stray => source.draft.position_of(stray.step) else panic("a stray is a step"))
  held_back.map(held => Warning.held_back(held)) + strays.map(stray => Warning.stray(stray))
}
