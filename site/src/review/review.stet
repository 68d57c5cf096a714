// Replays a job's verdicts on its text, and finds the queries that are left.
import ../reading/manuscript { Line }
import ../reading/writer
import ../rules/blame { Role }
import ../rules/counts { Check, skips_only_notes }
import ../rules/figures { are_in_order }
import ../rules/pattern { Pattern }
import ./coverage {
  are_true_statuses, has_each_mismatch, has_each_unchecked, has_no_spot_twice, is_real,
  is_real_mismatch, is_really_unchecked, is_wrong, names_line,
}
import ./job { Decision, Fault, Job, Verdict }
import ./replay { is_replay }

// Where a query is. Queries are ordered by this.
pub data Spot { line: Size, size: Size? }

pub fn Spot.order(self) -> (Int, Int) { (@line, @size else 0) }

// A verdict that stands, and its position among the job's.
pub data Standing { key index: Size, verdict: Verdict }

// `available` is the count that the line starts from. `followers` are the lines that are wrong or
// unchecked because of this one. An open query may have an `earlier_question`, for other counts.
pub data Query {
  spot: Spot,
  fault: Fault,
  available: Int? = none,
  followers: List<Size>,
  doubt: Size? = none,
  answer: Standing? = none,
  earlier_question: Text? = none,
}

pub fn Query.is_open(self) -> Bool { @answer is none }

// What a size's count comes to at one line. A line that follows or is unchecked names the line of
// the query that it's listed under.
pub type Status = note | sound | first | follows(origin: Size) | unread | unchecked(origin: Size)

// `pattern` has the corrections in it. `checks` and `statuses` are by size and then by line.
pub type Review {
  pub readonly title: Text,
  pub readonly sizes: List<Text>,
  pub readonly lines: List<Line>,
  pub readonly pattern: Pattern,
  pub readonly checks: List<List<Check>>,
  pub readonly statuses: List<List<Status>>,
  pub readonly queries: List<Query>,
  pub readonly changes: List<Standing>,
  pub readonly vouchings: List<Standing>,
}
  // Every line is counted in every size.
  claim @sizes.size > 0 and @checks.size == @sizes.size and @statuses.size == @sizes.size
  claim @lines.size == @pattern.instructions.size and @pattern.numbers.size == @sizes.size
  claim are_in_order(@pattern.figures)
  claim every size, checks in @checks {
    skips_only_notes(@pattern.instructions, checks) and are_true_statuses(@statuses[size], checks)
  }
  // No mismatch and no unchecked line is missing from the queue, whatever has been decided.
  claim every size, checks in @checks { has_each_mismatch(@queries, size, checks) }
  claim every checks in @checks { has_each_unchecked(@queries, checks) }
  // Nothing else is in it, and nothing is a query twice.
  claim every query in @queries { is_real(query, @checks) }
  claim has_no_spot_twice(@queries)
  // A query is only closed by leaving that very fault, or by a question on that fault and count.
  claim every query in @queries {
    if query.answer is some(answer) { is_answer(answer.verdict, query) }
  }

pub spec fn is_counted(found: Review) -> Bool {
  every size, checks in found.checks {
    counts.check_lines(found.pattern.instructions, found.pattern.numbers[size]) returns _
      and checks == counts.check_lines(found.pattern.instructions, found.pattern.numbers[size])
  }
}

spec fn is_answered_from(query: Query, verdicts: [Verdict]) -> Bool {
  if query.answer is some(answer) { verdicts.get(answer.index) == some(answer.verdict) }
}

spec fn is_answer(verdict: Verdict, query: Query) -> Bool {
  verdict.decision is :asked(_) | :left
    and (verdict.line, verdict.size, verdict.fault)
      == (query.spot.line, query.spot.size, query.fault)
    and if verdict.decision is :asked(_) and verdict.available is some(count) {
      query.available == some(count)
    }
}

// An open query has the last question that was asked at its line and size, if there was one.
spec fn keeps_last_question(query: Query, verdicts: [Verdict]) -> Bool {
  if query.answer is not none { return query.earlier_question is none }
  words = query.earlier_question
    else return every verdict in verdicts { not asks_at(verdict, query.spot) }
  any at, verdict in verdicts {
    asks_at(verdict, query.spot)
      and (verdict.decision is :asked(written) and written == words)
      and every later in at + 1..verdicts.size { not asks_at(verdicts[later], query.spot) }
  }
}

spec fn asks_at(verdict: Verdict, spot: Spot) -> Bool {
  verdict.decision is :asked(_) and verdict.line == spot.line and verdict.size == spot.size
}

pub fn review(job: Job) -> Review {
  claim replay.printed(job) returns _
  claim is_replay(result.pattern, replay.printed(job).pattern, job.verdicts)
  claim result.lines == replay.printed(job).lines

  // The counts are those of the pattern with its corrections made.
  claim is_counted(result)

  // Only the editor closes a query.
  claim every query in result.queries { is_answered_from(query, job.verdicts) }

  // Her words aren't lost when it reopens.
  claim every query in result.queries { keeps_last_question(query, job.verdicts) }

  manuscript.Manuscript { title, sizes, lines, pattern: printed } = take replay.printed(job)
  vouchings = replay.vouchings_in_force(job.verdicts, lines)
  var changes = replay.new_wordings(job.verdicts, lines.size)
  pattern = replay.corrected(printed, job.verdicts, edit changes)

  var checks = List<List<Check>>(), statuses = List<List<Status>>(), queries = List<Query>()
  for size in 0..sizes.size {
    invariant checks.size == size and statuses.size == size
    invariant every done, found in checks {
      skips_only_notes(pattern.instructions, found) and are_true_statuses(statuses[done], found)
    }

    invariant every done, found in checks {
      counts.check_lines(pattern.instructions, pattern.numbers[done]) returns _
        and found == counts.check_lines(pattern.instructions, pattern.numbers[done])
    }

    invariant every done, found in checks { has_each_mismatch(queries, done, found) }
    invariant every query in queries {
      query.spot.size is some(done) and done < size and is_real_mismatch(query, checks[done])
    }

    invariant has_no_spot_twice(queries)

    checks.push(pattern.check(size))
    roles = blame.assign(pattern, size, checks[size])
    statuses.push(statuses_of(lines, checks[size], roles))
    queries.extend(arithmetic_queries(size, checks[size], roles))
  }

  queries.extend(unread_queries(lines.size, statuses))
  prove every found in checks { has_each_unchecked(queries, found) }
  prove every query in queries { is_real(query, checks) }
  Review {
    title,
    sizes,
    lines,
    pattern,
    checks,
    statuses,
    queries: queued(queries, job.verdicts),
    changes,
    vouchings,
  }
}

// Puts the queries in order, each with any answer that it has.
fn queued(take queries: List<Query>, verdicts: [Verdict]) -> List<Query> {
  claim every query in old queries {
    any kept in result { asks_the_same(kept, query) }
  }

  claim every kept in result {
    any query in old queries { asks_the_same(kept, query) }
  }

  claim every query in result { is_answered_from(query, verdicts) }
  claim every query in result { keeps_last_question(query, verdicts) }
  claim if has_no_spot_twice(old queries) { has_no_spot_twice(result) }
  claim every query in result {
    if query.answer is some(answer) { is_answer(answer.verdict, query) }
  }

  queries.sort_by(query => query.spot.order())
  for edit query in queries {
    query.answer = answer_to(query, verdicts)
    query.earlier_question = if query.is_open() {
      last_question(query.spot, verdicts)
    } else {
      none
    }
  }

  queries
}

spec fn asks_the_same(one: Query, other: Query) -> Bool {
  one.spot == other.spot
    and one.fault == other.fault
    and one.available == other.available
    and one.followers == other.followers
}

// A line that repeats an unread row isn't a query of its own, since reading that row settles it.
fn statuses_of(lines: [Line], checks: [Check], roles: [Role]) -> List<Status> {
  proved require are_true_roles(roles, checks)
  claim are_true_statuses(result, checks)

  var statuses = List<Status>(), last_unread: Size? = none
  for line, check in checks {
    invariant if last_unread is some(above) { above < line and statuses[above] is :unread }
    invariant every done in 0..line { (statuses[done] is :first) == (roles[done] is :first(_)) }

    is_repeat = lines[line].problem is some(problem) and problem.reason is :repeats_unread_row
    if check == :unchecked(line) and not is_repeat { last_unread = line }
    origin = last_unread else line
    statuses.push(match (check, roles[line]) {
      (:skipped, _) => :note
      (:unchecked(_), _) => if origin == line { :unread } else { :unchecked(origin) }
      (_, :clear) => :sound
      (_, :first(_)) => :first
      (_, :follows(first)) => :follows(first)
    })
  }

  statuses
}

spec fn are_true_roles(roles: [Role], checks: [Check]) -> Bool {
  roles.size == checks.size
    and every line in 0..roles.size { blame.is_accounted_for(checks, roles, line) }
}

fn arithmetic_queries(size: Size, checks: [Check], roles: [Role]) -> List<Query> {
  proved require are_true_roles(roles, checks)
  claim has_each_mismatch(result, size, checks) and has_no_spot_twice(result)
  claim every query in result { query.spot.size == size and is_real_mismatch(query, checks) }

  var queries = List<Query>()
  for line, role in roles {
    invariant every query in queries {
      query.spot.line < line and query.spot.size == size and is_real_mismatch(query, checks)
    }

    invariant every other in 0..roles.size {
      if (other < line and roles[other] is :first(_))
          or (roles[other] is :follows(origin) and origin < line) {
        any query in queries { names_line(query, other) }
      }
    }

    (:first(doubt), some(fault)) = (role, fault_of(checks[line])) else continue
    followers = positions_where(roles.size, other => roles[other] == :follows(line))
    available = checks[line].before()
    queries.push(Query { spot: Spot { line, size }, fault, available, followers, doubt })
  }

  queries
}

fn unread_queries(line_count: Size, statuses: [List<Status>]) -> List<Query> {
  claim has_no_spot_twice(result)
  claim every size in statuses {
    every line in 0..min(line_count, size.size) {
      if size[line] is :unread
          or (size[line] is :unchecked(origin) and origin < line and size[origin] is :unread) {
        any query in result { names_line(query, line) }
      }
    }
  }

  claim every query in result {
    query.spot.size is none
      and query.fault is :unread
      and (any size in statuses { size.get(query.spot.line) is some(:unread) })
      and every line in query.followers {
        any size in statuses { size.get(line) is some(:unchecked(_)) }
      }
  }

  var queries = List<Query>()
  for line in 0..line_count {
    invariant every query in queries { query.spot.line < line }
    invariant every size in statuses {
      every other in 0..min(line_count, size.size) {
        if (other < line and size[other] is :unread)
            or (size[other] is :unchecked(origin)
              and origin < min(line, other)
              and size[origin] is :unread) {
          any query in queries { names_line(query, other) }
        }
      }
    }

    if not statuses.any(size => size[line] is :unread) { continue }
    followers =
      positions_where(line_count, other => statuses.any(size => size[other] == :unchecked(line)))
    queries.push(Query { spot: Spot { line, size: none }, fault: :unread, followers })
  }

  queries
}

// The numbers below `count` that are wanted.
pub fn positions_where(count: Size, is_wanted: fn(Size) -> Bool) -> List<Size> {
  claim every position in result { position < count and is_wanted(position) }
  claim every position in 0..count { result.has(position) or not is_wanted(position) }
  claim every later in 0..result.size {
    every earlier in 0..later { result[earlier] < result[later] }
  }

  var found = List<Size>()
  for position in 0..count {
    if is_wanted(position) { found.push(position) }
  }

  found
}

pub fn fault_of(check: Check) -> Fault? {
  :counted(outcome) = check else return none
  match try outcome.mismatch {
    :misfit(pass) => {
      row = outcome.passes[pass]
      if row.snag is some(snag) {
        :marker(row.available, snag.miss)
      } else {
        :misfit(row.available, row.uses())
      }
    }
    :total(printed, counted) => :total(printed, counted)
    :change(printed, counted) => :change(printed, counted)
  }
}

fn answer_to(query: Query, verdicts: [Verdict]) -> Standing? {
  index = try verdicts.find_last_where(verdict => answers(verdict, query))
  Standing { index, verdict: verdicts[index] }
}

// A wrong "(2 sts dec'd)" is the same fault from any count, but a question may quote that count.
fn answers(verdict: Verdict, query: Query) -> Bool {
  is_same_fault = spot_of(verdict) == query.spot and verdict.fault == query.fault
  is_same_fault and match verdict.decision {
    :asked(_) => verdict.available is none or verdict.available == query.available
    :left => true
    :repaired(_) | :reworded(_) | :vouched => false
  }
}

fn spot_of(verdict: Verdict) -> Spot { Spot { line: verdict.line, size: verdict.size } }

fn last_question(spot: Spot, verdicts: [Verdict]) -> Text? {
  for verdict in reverse verdicts {
    if verdict.decision is :asked(words) and spot_of(verdict) == spot { return words }
  }

  none
}

pub fn Query.verdict(self, take decision: Decision) -> Verdict {
  Verdict { line: @spot.line, size: @spot.size, fault: @fault, decision, available: @available }
}

pub fn Review.corrected_line(self, line: Size) -> Text {
  writer.write_line(@lines[line].text, line, @pattern)
}

pub fn Review.corrected_text(self) -> Text {
  List.filled_by(@lines.size, line => "{@corrected_line(line)}\n").join("")
}

// The list that the editor works through.
pub fn Review.open_queries(self) -> List<Query> {
  claim result == @queries.filter(query => query.answer is none)

  @queries.filter(query => query.is_open())
}

// The first open query from a spot on, going round to the top if need be.
pub fn Review.open_query_from(self, spot: Spot) -> Query? {
  open = @open_queries()
  open.first_where(query => query.spot.order() >= spot.order()) else try open.first()
}

// The line that a change was made to, which for a cast-on is above the query that led to it.
pub fn Standing.spot(self) -> Spot {
  line = if @verdict.decision is :repaired(corrections) {
    corrections.first()?.line else @verdict.line
  } else {
    @verdict.line
  }

  Spot { line, size: @verdict.size }
}

// Every verdict that stands, in the order of the pattern.
pub fn Review.settled(self) -> List<Standing> {
  (@changes + @vouchings + @queries.filter_map(query => query.answer)).sorted_by(
    standing => standing.spot().order()
  )
}

// Whether a change rewrites any of this line.
pub fn Standing.touches(self, line: Size) -> Bool {
  :repaired(corrections) = @verdict.decision else return @verdict.line == line
  corrections.any(correction => correction.line == line)
}
