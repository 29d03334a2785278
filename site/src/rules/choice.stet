// Chooses the next line, so that it has the cells that the learner confuses.
import ./lesson { Line }
import ./mistake { Slip }

pub data Choice { line: Line, reason: Slip? = none }

// The troubles come most pressing first. `roll` is any random number.
pub fn choose(lines: [Line], troubles: [Slip], roll: Size) -> Choice? {
  claim (result is none) == lines.is_empty()
  claim if result is some(choice) {
    can_help = any trouble in troubles {
      any line in lines { line.has(trouble.wanted) }
    }

    helps =
      choice.reason is some(reason) and troubles.has(reason) and choice.line.has(reason.wanted)
    lines.has(choice.line) and (if can_help { helps } else { choice.reason is none })
  }

  // It's for the most pressing trouble that any line can help with, and has both cells if one does.
  claim if result is some(choice) and choice.reason is some(reason) {
    choice.reason == troubles.first_where(trouble => lines.any(line => line.has(trouble.wanted)))
      and (choice.line.has(reason.given)
        or every line in lines { not (line.has(reason.wanted) and line.has(reason.given)) })
  }

  for trouble in troubles {
    if line_for(trouble, lines, roll) is some(line) { return Choice { line, reason: trouble } }
  }

  Choice { line: try one_of(lines, roll) }
}

// A line with both cells is best, since it makes the learner tell them apart.
fn line_for(trouble: Slip, lines: [Line], roll: Size) -> Line? {
  with_wanted = lines.filter(line => line.has(trouble.wanted))
  with_both = with_wanted.filter(line => line.has(trouble.given))
  one_of(if with_both.is_empty() { with_wanted } else { with_both }, roll)
}

fn one_of(lines: [Line], roll: Size) -> Line? {
  if lines.is_empty() { none } else { lines[roll % lines.size] }
}
