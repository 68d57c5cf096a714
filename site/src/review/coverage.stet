// What it means for the queue to tell the editor everything, for the claims to be stated in.
import ../rules/counts { Check }
import ./job
import ./review { Query, Status }

// The query is about this line, or lists it among those that follow.
pub spec fn names_line(query: Query, line: Int) -> Bool {
  query.spot.line == line or any follower in query.followers { follower == line }
}

pub spec fn is_wrong(check: Check) -> Bool {
  check is :counted(outcome) and outcome.mismatch is not none
}

// Each mismatch in a size is named by a query for that size.
pub spec fn has_each_mismatch(queries: [Query], size: Int, checks: [Check]) -> Bool {
  every line, check in checks {
    if is_wrong(check) {
      any query in queries { query.spot.size == some(size) and names_line(query, line) }
    }
  }
}

// Each line that's unchecked in a size is named by a query for all sizes.
pub spec fn has_each_unchecked(queries: [Query], checks: [Check]) -> Bool {
  every line, check in checks {
    if check is :unchecked(_) {
      any query in queries { query.spot.size is none and names_line(query, line) }
    }
  }
}

// A query for one size says what's wrong at its line, and lists only mismatches below it.
pub spec fn is_real_mismatch(query: Query, checks: [Check]) -> Bool {
  checks.get(query.spot.line) is some(check)
    and states_fault(query.fault, check)
    and (check is :counted(outcome) and query.available == some(outcome.available))
    and every line in query.followers {
      query.spot.line < line < checks.size and is_wrong(checks[line])
    }
}

pub spec fn states_fault(fault: job.Fault, check: Check) -> Bool {
  :counted(outcome) = check else return false
  match fault {
    :misfit(available, uses) => outcome.mismatch is some(:misfit(pass))
      and outcome.passes.get(pass) is some(row)
      and row.available == available
      and row.stretches.sum(stretch => stretch.uses * stretch.times) == uses
      and row.snag is none
    :marker(available, miss) => outcome.mismatch is some(:misfit(pass))
      and outcome.passes.get(pass) is some(row)
      and row.available == available
      and (row.snag is some(snag) and snag.miss == miss)
    :total(printed, counted) => outcome.mismatch == some(:total(printed, counted))
    :change(printed, counted) => outcome.mismatch == some(:change(printed, counted))
    :unread => false
  }
}

// A query for all sizes names only lines that are unchecked in some size.
pub spec fn is_really_unchecked(query: Query, checks: [List<Check>]) -> Bool {
  query.fault is :unread
    and is_unchecked_somewhere(checks, query.spot.line)
    and every line in query.followers { is_unchecked_somewhere(checks, line) }
}

pub spec fn is_unchecked_somewhere(checks: [List<Check>], line: Int) -> Bool {
  any size in checks { size.get(line) is some(:unchecked(_)) }
}

pub spec fn is_real(query: Query, checks: [List<Check>]) -> Bool {
  size = query.spot.size else return is_really_unchecked(query, checks)
  size < checks.size and is_real_mismatch(query, checks[size])
}

pub spec fn has_no_spot_twice(queries: [Query]) -> Bool {
  every i, one in queries {
    every j, other in queries { i == j or one.spot != other.spot }
  }
}

// Each line's status says what was found there, and any line that it's listed under is a query.
pub spec fn are_true_statuses(statuses: [Status], checks: [Check]) -> Bool {
  statuses.size == checks.size and every line, check in checks {
    match statuses[line] {
      :note => check is :skipped
      :sound => check is :cast_on(_) | :counted(_) and not is_wrong(check)
      :first => is_wrong(check)
      :follows(origin) => is_wrong(check) and origin < line and statuses[origin] is :first
      :unread => check is :unchecked(_)
      :unchecked(origin) => check is :unchecked(_) and origin < line and statuses[origin] is :unread
    }
  }
}

// No line is wrong or unchecked, in any size.
pub spec fn adds_up(checks: [List<Check>]) -> Bool {
  every size in checks {
    every check in size { not is_wrong(check) and check is not :unchecked(_) }
  }
}
