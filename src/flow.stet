// Turns a scope into a graph of its reads, assignments and branches, in the order that they run.
import ./builder { Builder }
import ./flags
import ./helpers { Follower }
import ./parts
import ./syntax { Expr, Scope, Script, Span }
import ./zeros

pub type Action =
  | reads(name: Text)
  | assigns(name: Text, value: Expr)
  | deletes(name: Text)
  | starts(name: Text, value: Expr)  // A part gets a value for a later loop to begin with.
  | uses(prefix: Text)               // It reads each part whose name begins so.
  | ends(prefix: Text)               // Each such part loses its old value.
  | shares(Sharing)
  | unshares(name: Text)  // It's given a copy of its holder.
  // It may change an object in place. The name can be dotted, as `t.fees` is, or a prefix.
  | changes(name: Text, is_addition: Bool)
  | hands_over(name: Text)                     // It passes an object to a function.
  | decides(question: Question, answer: Bool)  // Each side of a branch begins with one of these.
  | joins

pub type Question =
  | is_true(condition: Expr)
  | matches
  | has_item
  | raises
  | is_caught(condition: Expr)

pub data Step {
  span: Span,
  action: Action,
  next: List<Int> = [],
  is_negated: Bool = false,  // The span asks the opposite of the action, as `found == False` does.
  through: List<Sharing> = [],  // It's only taken to read or assign on paths that have these.
  spelling: Spelling? = none,  // for an assignment to a part
}

pub fn Step.reads(self, variable: Str) -> Bool {
  match @action {
    :reads(name) => name == variable
    :uses(prefix) => variable.starts_with(prefix)
    else => false
  }
}

pub fn Step.overwrites(self, variable: Str) -> Bool {
  match @action {
    :assigns(name, _) | :deletes(name) => name == variable
    :ends(prefix) => variable.starts_with(prefix)
    else => false
  }
}

// What `name = holder` brings about.
pub data Sharing { name: Text, holder: Text }

// How the script writes a part.
pub data Spelling {
  place: Text,
  span: Span,
  key: Text = "",  // It follows the span, if `update` assigns the part.
}

// A loop's steps are `start..=end`. Its only edge that leads backward is from `end` to `start`.
pub data Loop { line: Int, start: Int, end: Int }

pub fn Loop.has(self, step: Int) -> Bool { @start <= step <= @end }

// An inner loop is listed before the loop around it.
pub data Flow {
  steps: List<Step>,
  loops: List<Loop>,
  all_loops: List<Loop>,  // with those of followed helpers, which are checked in their own scopes
  has_too_many_holders: Bool = false,  // whether the limit on shared holders may hide a leak
}

// Which lookups can't raise is only known once there's a graph, so it may be built twice.
pub fn Flow.of(scope: Scope, script: Script) -> Flow {
  (flow, safe_lookups) = build(scope, script, Set())
  if safe_lookups.is_empty() { flow } else { build(scope, script, safe_lookups).0 }
}

fn build(scope: Scope, script: Script, take safe_lookups: Set<Span>) -> (Flow, Set<Span>) {
  var builder = Builder.new(Follower.new(script.calls), safe_lookups)
  builder.block(scope.body)
  var flow = Flow { steps: builder.steps, loops: builder.loops, all_loops: builder.all_loops }
  found_safe = parts.add_steps(edit flow, builder.mentions, builder.lookups, script.usages)
  zeros.write_out(edit flow.steps, scope.possible_zeros)
  flags.simplify_tests(edit flow.steps)
  (flow, found_safe)
}
