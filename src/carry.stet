// Traces a value from its assignment in one pass to a read in the next.
import ./pass { Pass }
import ./rules
import ./search { Reach, Search, Walk }
import ./witness { Carry }

// There's a carry for each assignment whose value the next pass can read.
pub data Carried { variable: Text, assignments: List<Int>, carries: List<Carry> }

pub fn Carried.carry_from(self, assignment: Int) -> read Carry? {
  @carries.first_where(carry => carry.assignment == assignment)
}

pub type Tracer { pub readonly search: Search, first_pass: Reach }

pub fn Tracer.of(take pass: Pass, shared_names: Set<Text>) -> Tracer {
  search = Search.of(pass, shared_names)
  Tracer { first_pass: search.from([Walk {}], _ => false), search }
}

pub fn Tracer.pass(self) -> read Pass { @search.pass }

// Where the next pass can get to with an assignment's value. `loses_value` says which steps end
// that value in its own pass.
pub fn Tracer.next_pass(
  self,
  variable: Str,
  assignment: Int,
  loses_value: fn(Int) -> Bool,
) -> Reach {
  pass = @pass()
  rest = @search.from(@first_pass.walks_to(assignment), loses_value)
  walks = rest.walks_to(pass.end()).map(walk => @search.begin_next_pass(walk))
  @search.from(walks, at => pass.overwrites(at, variable))
}

fn Tracer.carry(self, variable: Str, assignment: Int, reads: [Int]) -> Carry? {
  claim if result is some(carry) { rules.is_carry(@pass().steps, carry, variable) }

  stale = @next_pass(variable, assignment, at => @pass().overwrites(at, variable))
  read = try reads.first_where(at => stale.has(at))
  Carry.checked(@pass().steps, variable, assignment, stale.walks_to(read)[0].steps)
}

// Only what this returns is ever reported.
pub fn Tracer.carried(self, variable: Str, assignments: [Int]) -> Carried? {
  claim if rules.is_always_assigned_first(@pass().steps, variable) { result is none }
  claim if result is some(carried) {
    carried.variable == variable and carried.assignments == assignments
  }

  reads = @pass().unassigned_reads(variable)
  if reads.is_empty() { return none }

  carries = assignments.filter_map(assignment => @carry(variable, assignment, reads))
  if carries.is_empty() { none } else { Carried { variable, assignments, carries } }
}
