// A Python script, reduced to what decides where its values go. syntax.py answers the port, using
// Python's own ast module.

// A piece of a Script's `source`, in bytes, and the line on which it starts. A helper's lines are
// in another place for each call that's followed, so `call` has that one's number.
pub data Span { line: Size, start: Size, end: Size, call: Size = 0 }

pub fn Span.holds(self, part: Span) -> Bool { @call == part.call and @start <= part.start < @end }

pub data Expr { span: Span, form: Form }

pub type Form =
  | variable(name: Text)
  | constant(text: Text, is_true: Bool)  // a literal
  | attribute(owner: Expr, name: Text)
  | item(owner: Expr, key: Expr)
  | comparison(operator: Text, operands: List<Expr>)  // The operator is ast's name, such as NotEq.
  // Python's own operators, by ast's names. `a + b - c` has "Add Sub", a set's display has "Set",
  // and a slice has the bounds that it gives, such as "lower step".
  | operation(operator: Text, operands: List<Expr>)
  | negation(operand: Expr)
  | all_of(operands: List<Expr>)
  | any_of(operands: List<Expr>)
  | choice(condition: Expr, if_true: Expr, if_false: Expr)
  | walrus(name: Text, value: Expr)
  | collection(kind: Text, items: List<Expr>)  // The kind is List, Tuple or Dict.
  | comprehension(clauses: List<Clause>, results: List<Expr>)
  | starred(operand: Expr)
  | pattern(captures: List<Text>, always_matches: Bool)
  | opaque(parts: List<Expr>)  // It evaluates its parts, and nothing is known of its value.

  // The keywords belong to the last arguments. If the script's own functions may read something
  // while the call runs, `during` has a `reads` of that.
  | call(function: Expr, arguments: List<Expr>, keywords: List<Text>, during: Expr?)
  | followed(call: Size, written: Expr)  // It runs the lines of one of the Script's calls.
  | repeated(like: Size, written: Expr)  // It isn't followed, but that call of its helper was.
  | update(written: Expr, entries: List<Entry>)  // a call such as `row.update(fee=5)`
  | own_copy(is_deep: Bool, entries: List<Entry>)  // of the very holder that it's assigned to

  // These say what the script's own functions do, and aren't written where they stand.
  | reads(values: List<Expr>)  // They read each of these, and nothing is known of the result.
  | lent(holder: Expr, usage: Size, borrower: Borrower)  // They make one of the Script's usages.
  | default(function: Expr, parameter: Text)  // It's kept as a field would be, but is always there.
  | passed_key(literal: Expr)  // It stands for the parameter in `row[k]`, so it picks out no part.

  // Only the graph has these, and no Script does.
  | named_zero(name: Expr)                  // a name for an object such as `Decimal(0)`
  | catches(caught: Expr, exception: Expr)  // a handler's test

// A comprehension's `for` or `if`. The names that a `for` assigns are the comprehension's own.
pub type Clause =
  | repeats(line: Size, target: Expr, items: Expr, names: List<Text>)
  | filters(condition: Expr)

pub type Borrower = function | method | followed

// One thing that a function may do with a holder that it can get at, or with a part of that.
pub data Usage { path: List<Link>, how: How }
pub type Link = field(name: Text) | key(literal: Text)

pub type How =
  | reaches  // It reads nothing that's in it.
  | uses
  | changes  // It calls one of its methods.
  | assigns
  | empties
  | passes(usage: Size)  // It gives it to another function, or another name.

// What `update` or a copy assigns. The spelling follows the holder's, as `["fee"]` does.
pub type Entry = shown(key: Expr, spelling: Text, value: Expr) | hidden

pub type Statement =
  | evaluate(value: Expr)
  | discard(value: Expr)  // Nothing is done with its value.
  | assign(targets: List<Expr>, value: Expr)
  | starts(part: Expr, value: Expr)  // The holder that's just been made has this part.
  | delete(targets: List<Expr>)
  | conditional(arms: List<Arm>, otherwise: List<Statement>)
  | for_loop(target: Expr, items: Expr, blocks: LoopBlocks)
  | while_loop(condition: Expr, blocks: LoopBlocks)
  | try_except(body: List<Statement>, handlers: List<Handler>, otherwise: List<Statement>)
  | try_finally(body: List<Statement>, cleanup: List<Statement>)
  | jump(kind: Jump)
  | gives(value: Expr)  // a followed helper's `return`

// A followed call that's a condition has one way back for each answer.
pub type Jump = breaks | continues | returns | returns_false | raises | exits
pub data Arm { condition: Expr, body: List<Statement> }
pub data LoopBlocks { line: Size, body: List<Statement>, otherwise: List<Statement> }
pub data Handler { caught: Expr, catches_all: Bool, body: List<Statement> }

// A helper's lines as they'd stand at one call, after those that pass its arguments.
pub data Call {
  body: List<Statement>,
  handed: List<Expr>,    // the arguments that those lines know by another name
  assigned: List<Text>,  // what they may assign with `global` or `nonlocal`
}

// In a Call or a comprehension, a variable that isn't the scope's own of that name has a space and
// a tag after it.
pub fn written_name(variable: Str) -> Str { variable.cut(' ').0 }

// A name that's assigned only once, outside any loop, or a helper's default. Its value has only as
// much as shows whether it's a zero.
pub data PossibleZero { place: Expr, value: Expr }

// The possible zeros are those that the body names, itself or in a followed call.
pub data Scope { body: List<Statement>, possible_zeros: List<PossibleZero> }

pub data Script {
  source: Text,
  scopes: List<Scope>,  // the module, its functions and classes, and its lambdas that have loops
  calls: List<Call>,    // They're numbered from 1.
  usages: List<List<Usage>>,
  shared_names: List<Text>,  // what's imported, or is used in more than one scope
  marked_lines: List<Size>,  // those whose comment accepts a leak
  has_too_many_calls: Bool,  // whether a limit left a call unfollowed
}

pub data InvalidScript { line: Size?, reason: Text }

pub port Syntax {
  parse(contents: [u8]) readonly -> Script fails InvalidScript
}
