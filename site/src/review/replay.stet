// Makes the changes that a job's verdicts call for: first the new wordings, and then the repairs.
import ../reading/manuscript { Line, Manuscript }
import ../rules/figures { Figure }
import ../rules/pattern { Edit, Pattern, with_edits }
import ../rules/rows { Count }
import ./job { Correction, Job, Verdict, repairs_in, rewordings }
import ./review { Standing }

// The pattern as it's worded now, with the numbers that the designer printed.
pub fn printed(job: Job) -> Manuscript {
  manuscript.read(reworded_lines(job), job.definitions, job.vouched_lines())
}

pub fn reworded_lines(job: Job) -> List<Str> {
  claim result == reworded(job.text.lines(), rewordings(job.verdicts))

  var texts = job.text.lines()
  for verdict in job.verdicts {
    if verdict.decision is :reworded(text) and verdict.line < texts.size {
      texts[verdict.line] = text
    }
  }

  texts
}

pub spec fn reworded(texts: [Str], verdicts: [Verdict]) -> [Str] {
  last = verdicts.last() else return texts
  earlier = reworded(texts, verdicts[..verdicts.size - 1])
  :reworded(text) = last.decision else return earlier
  if last.line < earlier.size { earlier.with_item_at(last.line, text) } else { earlier }
}

pub fn new_wordings(verdicts: [Verdict], line_count: Size) -> List<Standing> {
  var changes = List<Standing>()
  for index, verdict in verdicts {
    if verdict.decision is :reworded(_) and verdict.line < line_count {
      changes.push(Standing { index, verdict })
    }
  }

  changes
}

// Such a verdict only stands while its line is one that could be given it.
pub fn vouchings_in_force(verdicts: [Verdict], lines: [Line]) -> List<Standing> {
  var found = List<Standing>()
  for index, verdict in verdicts {
    if verdict.decision is :vouched and lines.get(verdict.line)?.vouch is some(:given) {
      found.push(Standing { index, verdict })
    }
  }

  found
}

// A repair lapses if a number that it changed is no longer there, as when it was made on top of one
// that has been withdrawn.
pub fn corrected(original: Pattern, verdicts: [Verdict], edit changes: List<Standing>) -> Pattern {
  claim is_replay(result, original, verdicts)

  // A size that has no verdict of its own keeps the numbers that were printed for it.
  claim every size in 0..original.numbers.size {
    result.numbers[size] == original.numbers[size]
      or any verdict in verdicts { verdict.size == size }
  }

  var pattern = original
  for index, verdict in verdicts {
    invariant is_replay(pattern, original, verdicts[..index])

    (:repaired(corrections), some(size)) = (verdict.decision, verdict.size) else continue
    pattern.fix(size, edits_for(corrections, pattern, size) else continue)
    changes.push(Standing { index, verdict })
  }

  pattern
}

// Only the numbers differ, and each size's depend on nothing but its own repairs.
pub spec fn is_replay(pattern: Pattern, original: Pattern, verdicts: [Verdict]) -> Bool {
  pattern.instructions == original.instructions
    and pattern.figures == original.figures
    and pattern.numbers.size == original.numbers.size
    and every size, numbers in original.numbers {
      pattern.numbers[size] == replayed(numbers, original.figures, repairs_in(verdicts, size))
    }
}

pub spec fn replayed(numbers: [Count], figures: [Figure], repairs: [Verdict]) -> [Count] {
  last = repairs.last() else return numbers
  after_verdict(replayed(numbers, figures, repairs[..repairs.size - 1]), figures, last)
}

pub spec fn after_verdict(numbers: [Count], figures: [Figure], verdict: Verdict) -> [Count] {
  :repaired(corrections) = verdict.decision else return numbers
  if not are_current(corrections, figures, numbers) { return numbers }
  with_corrections(numbers, figures, corrections)
}

pub spec fn are_current(corrections: [Correction], figures: [Figure], numbers: [Count]) -> Bool {
  every correction in corrections {
    figure_at(figures, correction) is some(figure) and numbers.get(figure) == some(correction.from)
  }
}

pub spec fn with_corrections(
  numbers: [Count],
  figures: [Figure],
  corrections: [Correction],
) -> [Count] {
  last = corrections.last() else return numbers
  earlier = with_corrections(numbers, figures, corrections[..corrections.size - 1])
  figure = figure_at(figures, last) else return earlier
  if figure < earlier.size { earlier.with_item_at(figure, last.to) } else { earlier }
}

pub spec fn figure_at(figures: [Figure], correction: Correction) -> Int? {
  figures.find_where(it => (it.span.line, it.span.start) == (correction.line, correction.start))
}

// The corrections name the same figures as the edits, and the same values.
pub spec fn stand_for(corrections: [Correction], edits: [Edit], figures: [Figure]) -> Bool {
  corrections.size == edits.size and every i, correction in corrections {
    figure_at(figures, correction) == some(Int(edits[i].figure))
      and correction.from == edits[i].from
      and correction.to == edits[i].to
  }
}

pub proof fn corrections_make_edits(
  corrections: [Correction],
  edits: [Edit],
  figures: [Figure],
  numbers: [Count],
) {
  require stand_for(corrections, edits, figures)
  claim with_corrections(numbers, figures, corrections) == with_edits(numbers, edits)

  if edits.size > 0 {
    corrections_make_edits(corrections[..edits.size - 1], edits[..edits.size - 1], figures, numbers)
  }
}

fn edits_for(corrections: [Correction], pattern: Pattern, size: Size) -> List<Edit>? {
  claim (result is not none)
    == (pattern.numbers.get(size) is some(numbers)
      and are_current(corrections, pattern.figures, numbers))
  claim if result is some(edits) {
    with_edits(pattern.numbers[size], edits)
      == with_corrections(pattern.numbers[size], pattern.figures, corrections)
  }

  numbers = try pattern.numbers.get(size)
  var edits = List<Edit>()
  for correction in corrections {
    figure = try pattern.figures.find_where(
      it => (it.span.line, it.span.start) == (correction.line, correction.start)
    )
    if numbers[figure] != correction.from { return none }
    edits.push(Edit { figure, from: correction.from, to: correction.to })
  }

  proof corrections_make_edits(corrections, edits, pattern.figures, numbers)
  edits
}
