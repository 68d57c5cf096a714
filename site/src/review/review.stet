// Replays a job's verdicts on its text, and finds the queries that are left.
import ../reading/manuscript { Line }
import ../reading/writer
import ../rules/blame { Role }
import ../rules/counts { Check }
import ../rules/pattern { Edit, Pattern }
import ./job { Correction, Decision, Fault, Job, Verdict }

// Where a query is. Queries are ordered by this.
pub data Spot { line: Size, size: Size? }

pub fn Spot.order(self) -> (Int, Int) { (@line, @size else 0) }

// A verdict that stands, and its position among the job's.
pub data Standing { key index: Size, verdict: Verdict }

// `followers` are the lines that are wrong or unchecked because of this one.
pub data Query {
  spot: Spot,
  fault: Fault,
  followers: List<Size>,
  doubt: Size? = none,
  answer: Standing? = none,
}

pub fn Query.is_open(self) -> Bool { @answer is none }

// What a size's count comes to at one line. A line that follows or is unchecked names the line of
// the query that it's listed under.
pub type Status = note | sound | first | follows(origin: Size) | unread | unchecked(origin: Size)

// `pattern` has the corrections in it. `checks` and `statuses` are by size and then by line.
pub data Review {
  title: Text,
  sizes: List<Text>,
  lines: List<Line>,
  pattern: Pattern,
  checks: List<List<Check>>,
  statuses: List<List<Status>>,
  queries: List<Query>,
  changes: List<Standing>,
}

pub fn review(job: Job) -> Review {
  var changes = List<Standing>()
  texts = reworded_lines(job, edit changes)
  manuscript.Manuscript { title, sizes, lines, pattern: printed } =
    take manuscript.read(texts, job.definitions)
  pattern = corrected(printed, job.verdicts, edit changes)

  var checks = List<List<Check>>(), statuses = List<List<Status>>(), queries = List<Query>()
  for size in 0..sizes.size {
    checks.push(pattern.check(size))
    roles = blame.assign(pattern, size, checks[size])
    statuses.push(statuses_of(lines, checks[size], roles))
    queries.extend(arithmetic_queries(size, checks[size], roles))
  }

  queries.extend(unread_queries(lines.size, statuses))
  queries.sort_by(query => query.spot.order())
  for edit query in queries { query.answer = answer_to(query, job.verdicts) }
  Review { title, sizes, lines, pattern, checks, statuses, queries, changes }
}

fn reworded_lines(job: Job, edit changes: List<Standing>) -> List<Str> {
  var texts = job.text.lines()
  for index, verdict in job.verdicts {
    if verdict.decision is :reworded(text) and verdict.line < texts.size {
      texts[verdict.line] = text
      changes.push(Standing { index, verdict })
    }
  }

  texts
}

// A repair lapses if a number that it changed is no longer there, as when it was made on top of one
// that has been withdrawn.
fn corrected(printed: Pattern, verdicts: [Verdict], edit changes: List<Standing>) -> Pattern {
  claim result.numbers.size == printed.numbers.size

  // A size that has no verdict of its own keeps the numbers that were printed for it.
  claim every size in 0..printed.numbers.size {
    result.numbers[size] == printed.numbers[size]
      or any verdict in verdicts { verdict.size == size }
  }

  var pattern = printed
  for index, verdict in verdicts {
    (:repaired(corrections), some(size)) = (verdict.decision, verdict.size) else continue
    pattern.fix(size, edits_for(corrections, pattern, size) else continue)
    changes.push(Standing { index, verdict })
  }

  pattern
}

fn edits_for(corrections: [Correction], pattern: Pattern, size: Size) -> List<Edit>? {
  numbers = try pattern.numbers.get(size)
  var edits = List<Edit>()
  for correction in corrections {
    figure = try pattern.figures.find_where(
      it => (it.span.line, it.span.start) == (correction.line, correction.start)
    )
    if numbers[figure] != correction.from { return none }
    edits.push(Edit { figure, from: correction.from, to: correction.to })
  }

  edits
}

// A line that repeats an unread row isn't a query of its own, since reading that row settles it.
fn statuses_of(lines: [Line], checks: [Check], roles: [Role]) -> List<Status> {
  claim result.size == checks.size
  claim every line, check in checks {
    (check is :unchecked(_)) == (result[line] is :unread | :unchecked(_))
  }

  var statuses = List<Status>(), last_unread: Size? = none
  for line, check in checks {
    is_repeat = lines[line].problem is some(problem) and problem.reason is :repeats_unread_row
    if check == :unchecked(line) and not is_repeat { last_unread = line }
    origin = last_unread else line
    statuses.push(match (check, roles[line]) {
      (:skipped, _) => :note
      (:unchecked(_), _) => if origin == line { :unread } else { :unchecked(origin) }
      (_, :clear) => :sound
      (_, :first(_)) => :first
      (_, :follows(first)) => :follows(first)
    })
  }

  statuses
}

fn arithmetic_queries(size: Size, checks: [Check], roles: [Role]) -> List<Query> {
  var queries = List<Query>()
  for line, role in roles {
    (:first(doubt), some(fault)) = (role, fault_of(checks[line])) else continue
    followers = positions_where(roles.size, other => roles[other] == :follows(line))
    queries.push(Query { spot: Spot { line, size }, fault, followers, doubt })
  }

  queries
}

fn unread_queries(line_count: Size, statuses: [List<Status>]) -> List<Query> {
  positions_where(line_count, line => statuses.any(size => size[line] is :unread))
    .map(line => Query {
      spot: Spot { line, size: none },
      fault: :unread,
      followers: positions_where(
        line_count,
        other => statuses.any(size => size[other] == :unchecked(line)),
      ),
    })
}

// The numbers below `count` that are wanted.
pub fn positions_where(count: Size, is_wanted: fn(Size) -> Bool) -> List<Size> {
  var found = List<Size>()
  for position in 0..count {
    if is_wanted(position) { found.push(position) }
  }

  found
}

pub fn fault_of(check: Check) -> Fault? {
  :counted(outcome) = check else return none
  match try outcome.mismatch {
    :misfit(pass) => :misfit(outcome.passes[pass].available, outcome.passes[pass].uses())
    :total(printed, counted) => :total(printed, counted)
    :change(printed, counted) => :change(printed, counted)
  }
}

fn answer_to(query: Query, verdicts: [Verdict]) -> Standing? {
  index = try verdicts.find_last_where(verdict => {
    verdict.decision is :asked(_) | :left and verdict == query.verdict(verdict.decision)
  })

  Standing { index, verdict: verdicts[index] }
}

pub fn Query.verdict(self, take decision: Decision) -> Verdict {
  Verdict { line: @spot.line, size: @spot.size, fault: @fault, decision }
}

pub fn Review.corrected_line(self, line: Size) -> Text {
  writer.write_line(@lines[line].text, line, @pattern)
}

pub fn Review.corrected_text(self) -> Text {
  List.filled_by(@lines.size, line => "{@corrected_line(line)}\n").join("")
}

// The first open query from a spot on, going round to the top if need be.
pub fn Review.open_query_from(self, spot: Spot) -> Query? {
  open = @queries.filter(query => query.is_open())
  open.first_where(query => query.spot.order() >= spot.order()) else try open.first()
}

// The line that a change was made to, which for a cast-on is above the query that led to it.
pub fn Standing.spot(self) -> Spot {
  line = if @verdict.decision is :repaired(corrections) {
    corrections.first()?.line else @verdict.line
  } else {
    @verdict.line
  }

  Spot { line, size: @verdict.size }
}

// Every verdict that stands, in the order of the pattern.
pub fn Review.settled(self) -> List<Standing> {
  (@changes + @queries.filter_map(query => query.answer)).sorted_by(
    standing => standing.spot().order()
  )
}

// Whether a change rewrites any of this line.
pub fn Standing.touches(self, line: Size) -> Bool {
  :repaired(corrections) = @verdict.decision else return @verdict.line == line
  corrections.any(correction => correction.line == line)
}
