// Turns a scope into a graph of its reads, assignments and branches, in the order that they run.
import graph
import ./expressions
import ./flags
import ./parts { Lookup, Mention, Touch }
import ./places { MethodCall }
import ./syntax {
  Arm, Call, Clause, Entry, Expr, Handler, Jump, LoopBlocks, Scope, Script, Span, Statement,
}
import ./zeros

pub type Action =
  | reads(name: Text)
  | assigns(name: Text, value: Expr)
  | deletes(name: Text)
  | starts(name: Text, value: Expr)  // A part gets a value for a later loop to begin with.
  | uses(prefix: Text)               // It reads each part whose name begins so.
  | ends(prefix: Text)               // Each such part loses its old value.
  | shares(Sharing)
  | unshares(name: Text)  // It's given a copy of its holder.
  // It may change an object in place. The name can be dotted, as `t.fees` is, or a prefix.
  | changes(name: Text, is_addition: Bool)
  | hands_over(name: Text)                     // It passes an object to a function.
  | decides(question: Question, answer: Bool)  // Each side of a branch begins with one of these.
  | joins

pub type Question =
  | is_true(condition: Expr)
  | matches
  | has_item
  | raises
  | is_caught(condition: Expr)

pub data Step {
  span: Span,
  action: Action,
  next: List<Int> = [],
  is_negated: Bool = false,  // The span asks the opposite of the action, as `found == False` does.
  through: List<Sharing> = [],  // It's only taken to read or assign on paths that have these.
  spelling: Spelling? = none,  // for an assignment to a part
}

pub fn Step.reads(self, variable: Str) -> Bool {
  match @action {
    :reads(name) => name == variable
    :uses(prefix) => variable.starts_with(prefix)
    else => false
  }
}

pub fn Step.overwrites(self, variable: Str) -> Bool {
  match @action {
    :assigns(name, _) | :deletes(name) => name == variable
    :ends(prefix) => variable.starts_with(prefix)
    else => false
  }
}

// What `name = holder` brings about.
pub data Sharing { name: Text, holder: Text }

// How the script writes a part.
pub data Spelling {
  place: Text,
  span: Span,
  key: Text = "",  // It follows the span, if `update` assigns the part.
}

// A loop's steps are `start..=end`. Its only edge that leads backward is from `end` to `start`.
pub data Loop { line: Int, start: Int, end: Int }

pub fn Loop.has(self, step: Int) -> Bool { @start <= step <= @end }

// An inner loop is listed before the loop around it.
pub data Flow {
  steps: List<Step>,
  loops: List<Loop>,
  all_loops: List<Loop>,  // with those of followed helpers, which are checked in their own scopes
  is_cut_short: Bool = false,  // whether the limit on shared holders may hide a leak
}

// Which lookups can't raise is only known once there's a graph, so it may be built twice.
pub fn Flow.of(scope: Scope, script: Script) -> Flow {
  (flow, safe_lookups) = build(scope, script, Set())
  if safe_lookups.is_empty() { flow } else { build(scope, script, safe_lookups).0 }
}

fn build(scope: Scope, script: Script, take safe_lookups: Set<Span>) -> (Flow, Set<Span>) {
  var builder = Builder { calls: script.calls, safe_lookups }
  builder.block(scope.body)
  var flow = Flow { steps: builder.steps, loops: builder.loops, all_loops: builder.all_loops }
  found_safe = parts.add_steps(edit flow, builder.mentions, builder.lookups, script.usages)
  zeros.write_out(edit flow.steps, scope.constants)
  flags.simplify_tests(edit flow.steps)
  (flow, found_safe)
}

type Builder {
  calls: [Call],
  steps: List<Step> = [],
  loops: List<Loop> = [],
  all_loops: List<Loop> = [],
  mentions: List<Mention> = [],
  lookups: List<Lookup> = [],
  safe_lookups: Set<Span> = Set(),
  open: List<Int> = [],  // the steps that lead to whichever is added next
  jumps: List<PendingJump> = [],
  try_depth: Int = 0,
  receiver: Receiver? = none,  // for the call whose lines are being added

  surely_assigned: Map<Int, Assigned> = Map(),  // for each call that's been repeated
  examined: Int? = none,  // If this builder is only working that out, it's for this call.
}

// What becomes of a followed call's value. Each `return` does that itself, so that the path which
// returns False isn't taken to be one that finds the call true.
type Receiver = assigned(targets: List<Expr>) | tested(result: Expr)

// A jump that's waiting for the statement around it to say where it lands.
data PendingJump { kind: Jump, from: List<Int> }

fn Builder.add(edit self, span: Span, take action: Action) -> ignorable Int {
  added = @steps.size
  @steps.push(Step { span, action })
  for from in replace(edit @open, [added]) { @steps[from].next.push(added) }
  added
}

// Nothing may be put between the two sides of a branch.
fn Builder.mention(edit self, span: Span, place: Str, take touch: Touch) {
  last = @steps.size - 1
  is_alone = @open is [only] and only == last and @steps[last].action is not :decides(..)
  after = if is_alone { last } else { @add(span, :joins) }
  @mentions.push(Mention { after, span, place, touch })
}

// Goes on along the side whose answer is yes, and returns the other.
fn Builder.branch(edit self, span: Span, question: Question) -> List<Int> {
  before = copy @open
  no = @add(span, :decides(question, false))
  @open = before
  @add(span, :decides(question, true))
  [no]
}

fn Builder.jump(edit self, kind: Jump) {
  from = replace(edit @open, [])
  @jumps.push(PendingJump { kind, from })
}

// Removes the jumps of one kind, apart from the first `since`, and returns where they're from.
fn Builder.land(edit self, kind: Jump, since: Int) -> List<Int> {
  var landed = List<Int>()
  recent = @jumps.split_off(since)
  for pending in take recent {
    if pending.kind == kind { landed += pending.from } else { @jumps.push(pending) }
  }

  landed
}

// A name that no script can use. Handlers ask about it, so two for the same class answer alike.
const current_exception = "<exception>"

fn Builder.raise(edit self) {
  from = @open.first() else return
  @add(@steps[from].span, :changes(current_exception, false))
  @jump(:raises)
}

// Outside any `try`, an exception ends every loop in the scope, so it needs no branch.
fn Builder.may_raise(edit self, span: Span) {
  if @try_depth == 0 { return }
  completed = @branch(span, :raises)
  @raise()
  @open = completed
}

// The same, for what may be known to raise only if one of some parts is missing.
fn Builder.may_miss(edit self, span: Span, take needed: List<Text>?, is_read: Bool) {
  if @try_depth == 0 or @safe_lookups.has(span) { return }
  if needed is some(names) {
    @lookups.push(Lookup { at: @steps.size, span, parts: names, is_read })
  }

  @may_raise(span)
}

// What's done with a value. If a holder is only shared, nothing in it is read.
type Fate = used | shared | discarded

fn Builder.compute(edit self, expr: Expr, fate: Fate = :used) {
  @evaluate(expr, fate)
  if @try_depth > 0 and expressions.can_raise(expr) {
    @may_miss(expr.span, places.looked_up([expr]), is_read: true)
  }
}

// Evaluates an expression, but if that's a place, reads nothing that's in it.
fn Builder.reach(edit self, expr: Expr) {
  place = places.name_of(expr) else return @evaluate(expr)
  @add(root_span(expr), :reads(places.root(place)))
  if places.is_part(place) { @mention(expr.span, place, :reaches) }
}

fn root_span(place: Expr) -> Span {
  if place.form is :attribute(owner, _) | :item(owner, _) { root_span(owner) } else { place.span }
}

fn Builder.evaluate(edit self, expr: Expr, fate: Fate = :used) {
  if places.name_of(expr) is some(place) {
    @reach(expr)
    if fate is :used { @mention(expr.span, place, :uses) }
    return
  }

  match expr.form {
    :walrus(name, value) => {
      @compute(value)
      @assign(Expr { span: expr.span, form: :variable(name) }, value)
    }
    :call(..) => @call(expr, is_used: fate is not :discarded)
    :collection(_, items) if fate is :shared => for item in items { @evaluate(item, fate) }
    :lent(holder, usage, borrower) => {
      @reach(holder)
      if places.name_of(holder) is some(place) {
        @mention(expr.span, place, :lends(usage, borrower))
      }
    }
    :update(written, entries) => @update(written, entries)
    :comparison(..) if places.key_test(expr) is some(asked) => @reach(asked.holder)
    :followed(call, _) => {
      @compute_into([result_of(call, expr.span)], expr)
      @mention(expr.span, expressions.result_name(call), :uses)
    }
    :repeated(like, written) => @repeat(like, written)
    :comprehension(clauses, results) => @block(spelled_out(expr.span, clauses, results))
    :all_of(_) | :any_of(_) => {
      when_false = @test(expr)
      @open += when_false
    }
    :choice(condition, if_true, if_false) => {
      when_false = @test(condition)
      @evaluate(if_true)
      done = replace(edit @open, when_false)
      @evaluate(if_false)
      @open += done
    }
    else => for part in expressions.parts(expr) { @evaluate(part) }
  }
}

// The loops and branches that a comprehension stands for. Its own names have no value as it begins,
// and lose theirs at the end of each pass, so they're never carried.
fn spelled_out(span: Span, clauses: [Clause], results: [Expr]) -> List<Statement> {
  var body = results.map(each => Statement.evaluate(each))
  for clause in reverse clauses {
    body = match clause {
      :filters(condition) => [:conditional([Arm { condition, body }], [])]
      :repeats(line, target, items, names) => {
        body.push(deletion(span, names))
        [:for_loop(target, items, LoopBlocks { line, body, otherwise: [] })]
      }
    }
  }

  body.insert(0, deletion(span, expressions.own_names(clauses)))
  body
}

fn deletion(span: Span, names: [Text]) -> Statement {
  :delete(names.map(name => Expr { span, form: :variable(name) }))
}

fn Builder.call(edit self, call: Expr, is_used: Bool) {
  method = places.method_call(call) else {
    for part in expressions.parts(call) {
      @evaluate(part, if expressions.is_lent(part, call) { :shared } else { :used })
    }

    return @after_call(call)
  }

  (span, holder) = (call.span, method.holder)
  is_clear = method.method == "clear" and method.arguments.is_empty()
  is_pop = method.method == "pop" and method.has_key
  @reach(method.owner)
  if not is_clear and (is_used or not is_pop) { @read_through(method, span) }
  for argument in method.arguments { @evaluate(argument) }
  @after_call(call)

  if is_clear {
    @end_parts(span, holder, places.every_part)
  } else if is_pop and method.part is some(part) {
    @remove(span, part)
  } else if is_pop {
    @end_parts(span, holder, places.every_key)
  } else if not expressions.is_query(call) and not expressions.is_pure_call(call) {
    @mention(span, holder, :changes_inside)
    if method.method == "popleft" { @remove(span, holder + places.key_link("0")) }
  }
}

// `get` and `pop` read one key, and any other method is given the whole of its object.
fn Builder.read_through(edit self, call: MethodCall, span: Span) {
  part = if call.method is "get" | "pop" { call.part } else { none }
  place = part else call.holder
  @mention(span, place, :reaches)
  @mention(span, place, :uses)
}

fn Builder.after_call(edit self, call: Expr) {
  // A query is only trusted for one pass, since `rows.has_next()` isn't a setting.
  if expressions.is_query(call) {
    for name in expressions.dotted_names(call) { @add(call.span, :hands_over(name)) }
    @hand_over(call)
  } else if call.form is :call(function, arguments, _) and not expressions.is_pure_call(call) {
    if function.form is :attribute(owner, method) {
      @may_change(owner, is_addition: method is "append" | "extend" | "add")
    }

    for argument in arguments { @hand_over(argument) }
  }
}

fn Builder.update(edit self, written: Expr, entries: [Entry]) {
  method = places.method_call(written) else return @compute(written)
  @reach(method.owner)
  for argument in method.arguments { @evaluate(argument) }
  @after_call(written)
  @assign_entries(written.span, method.owner, entries)
}

// A holder that's given a copy of itself keeps its parts, so it isn't read or assigned.
fn Builder.assign_own_copy(edit self, target: Expr, span: Span, is_deep: Bool, entries: [Entry]) {
  holder = places.name_of(target) else return
  @mention(span, holder, :copies(is_deep))
  if not entries.is_empty() { @may_change(target, is_addition: false) }
  @assign_entries(span, target, entries)
}

fn Builder.assign_entries(edit self, span: Span, owner: Expr, entries: [Entry]) {
  holder = places.name_of(owner) else panic("only a place has parts")
  @may_miss(span, looked_up_by_update(owner, entries), is_read: false)
  for entry in entries {
    :shown(key, key_spelling, value) = entry else {
      @end_parts(span, holder, places.every_key)
      continue
    }

    part = places.keyed(owner, key) else panic("a key that's shown is a literal")
    spelling = Spelling { place: part, span: owner.span, key: key_spelling }
    @mention(key.span, part, :assigns(value, spelling))
    @mention(key.span, part, :binds(places.name_of(value)))
  }
}

fn looked_up_by_update(owner: Expr, entries: [Entry]) -> List<Text>? {
  var found = List<Text>()
  for entry in entries {
    :shown(key, _, value) = entry else return none
    found.push(try places.keyed(owner, key))
    found += try places.looked_up([value])
  }

  found
}

// Adds a helper's lines at a call. If that's tested, it returns the steps after which it's false.
fn Builder.follow(
  edit self,
  call: Int,
  span: Span,
  take receiver: Receiver,
) -> ignorable List<Int> {
  lines = @calls[call - 1]
  @add(span, :joins)
  for argument in lines.handed { @hand_over(argument) }

  since = @jumps.size
  outer = replace(edit @receiver, receiver)
  @block(lines.body)
  @receiver = outer
  @open = @land(:returns, since)
  @land(:returns_false, since)
}

// A call that isn't followed, such as a recursive one, still ends the old value of whatever its
// helper is sure to assign.
fn Builder.repeat(edit self, like: Int, written: Expr) {
  @compute(written)
  if @examined is some(call) {
    if call == like { @open = [] }
    return
  }

  if not @surely_assigned.has(like) {
    @surely_assigned[like] = find_surely_assigned(@calls, like, written.span)
  }

  assigned = copy @surely_assigned[like]
  for name in assigned.names { @end_variable(written.span, name) }

  // This call may have been given other holders than that one was.
  lent = expressions.reads_during(written).filter_map(each => {
    if each.form is :lent(holder, _, _) { places.name_of(holder) } else { none }
  })

  for (place, links) in assigned.parts {
    if not lent.any(holder => (place + links).starts_with(places.inside(holder))) { continue }
    if links.is_empty() {
      @remove(written.span, place)
    } else {
      @end_parts(written.span, place, links)
    }
  }
}

// Each part is a place and no links, or a holder and the links that its ended parts begin with.
data Assigned { names: List<Text> = [], parts: List<(Text, Text)> = [] }

// Every recursion ends with a call that doesn't recurse, so only such paths need to be looked at.
fn find_surely_assigned(calls: [Call], call: Int, span: Span) -> Assigned {
  var builder = Builder { calls, examined: call }
  builder.follow(call, span, :assigned([]))
  if not builder.can_get_here(_ => false) { return Assigned {} }

  names = calls[call - 1].assigned.filter(variable => {
    not builder.can_get_here(
      at => builder.steps[at].action is :assigns(name, value)
        and name == variable
        and not expressions.dotted_names(value).has(variable)
    )
  })

  var endings = Map<(Text, Text), Set<Int>>()
  for mention in builder.mentions {
    links: Str = match mention.touch {
      :assigns(value, _) if not places.is_read_by(value, mention.place) => ""
      :deletes => ""
      :ends(ended) => ended
      else => continue
    }

    endings.get_or_insert((mention.place, links), Set()).add(mention.after)
  }

  endings.retain((_, steps) => not builder.can_get_here(at => steps.has(at)))
  Assigned { names, parts: endings.keys() }
}

fn Builder.can_get_here(self, is_avoided: fn(Int) -> Bool) -> Bool {
  found = graph.reachable([0], at => @steps[at].next.filter(to => not is_avoided(to)))
  @open.any(at => found.has(at))
}

fn result_of(call: Int, span: Span) -> Expr {
  Expr { span, form: :variable(expressions.result_name(call)) }
}

fn Builder.give(edit self, value: Expr) {
  // A helper that always returns something else doesn't also give its caller None.
  if @open.is_empty() { return }

  match copy @receiver else panic("only a followed helper gives a value") {
    :assigned(targets) => @compute_into(targets, value)
    :tested(result) => {
      when_false = @test(value, result.span)
      when_true = replace(edit @open, when_false)
      @give_answer(result, value, :returns_false)
      @open = when_true
      @give_answer(result, value, :returns)
    }
  }

  @jump(:returns)
}

// The value is kept as well, for `fee = lookup(t) or 0`.
fn Builder.give_answer(edit self, result: Expr, value: Expr, way_back: Jump) {
  if @open.is_empty() { return }
  @assign(result, value)
  @jump(way_back)
}

fn Builder.compute_into(edit self, targets: [Expr], value: Expr) {
  if value.form is :followed(call, _) {
    @follow(call, value.span, :assigned(copy targets))
  } else {
    is_shared = targets.all(target => places.can_share(target, value))
    @compute(
      value,
      if targets.is_empty() { :discarded } else if is_shared { :shared } else { :used },
    )
    for target in targets { @assign(target, value) }
  }
}

fn Builder.hand_over(edit self, value: Expr) {
  for object in expressions.objects_in(value) {
    if expressions.enclosing_name(object) is some(name) { @add(value.span, :hands_over(name)) }
    if places.enclosing(object) is some(place) { @mention(value.span, place, :hands_over) }
  }
}

fn Builder.may_change(edit self, object: Expr, is_addition: Bool) {
  if expressions.enclosing_name(object) is some(name) {
    @add(object.span, :changes(name, is_addition))
  }

  if places.enclosing(object) is some(place) { @mention(object.span, place, :changes(is_addition)) }
}

// Does what it takes to get at an attribute or an item that's being assigned or deleted.
fn Builder.change_part(edit self, target: Expr) {
  :attribute(owner, _) | :item(owner, _) = target.form else panic("any other target is a name")
  @reach(owner)
  if target.form is :item(_, key) { @evaluate(key) }
  @may_miss(target.span, places.looked_up([target]), is_read: false)
  if target.form is :item(_, _) { @may_change(owner, true) } else { @may_change(target, false) }

  // What doesn't show which key it changes is taken to end the old value of every one.
  if places.name_of(target) is none and places.name_of(owner) is some(holder) {
    @end_parts(target.span, holder, places.every_key)
  }
}

fn Builder.end_parts(edit self, span: Span, holder: Str, links: Str) {
  @mention(span, holder, :changes_inside)
  @mention(span, holder, :ends(links))
}

fn Builder.remove(edit self, span: Span, part: Str) {
  @mention(span, part, :deletes)
  @mention(span, part, :binds(none))
}

// Goes on as if the condition were true, and returns the steps after which it's false. If it's what
// a helper returns, and is a single test, then the branch is the one at the call.
fn Builder.test(edit self, condition: Expr, call_span: Span? = none) -> List<Int> {
  match condition.form {
    :negation(operand) => {
      when_true = @test(operand)
      replace(edit @open, when_true)
    }
    :all_of(operands) => operands.flat_map(operand => @test(operand))
    :any_of(operands) => {
      var when_true = List<Int>()
      for operand in operands {
        when_false = @test(operand)
        when_true += replace(edit @open, when_false)
      }

      replace(edit @open, when_true)
    }
    :followed(call, written) => @test_call(call, written)
    else => @test_simple(condition, call_span else condition.span)
  }
}

fn Builder.test_call(edit self, call: Int, written: Expr) -> List<Int> {
  span = written.span
  if not expressions.is_query(written) {
    return @follow(call, span, :tested(result_of(call, span)))
  }

  // A question is still trusted to repeat its answer, though only for this pass.
  if written.form is :call(function, _, _) { @hand_over(function) }
  when_false = @follow(call, span, :tested(result_of(call, span)))
  when_true = replace(edit @open, when_false)
  no = @add(span, :decides(:is_true(written), false))
  @open = when_true
  @add(span, :decides(:is_true(written), true))
  [no]
}

fn Builder.test_simple(edit self, condition: Expr, span: Span) -> List<Int> {
  @compute(condition)
  var when_false: List<Int> = match expressions.fixed_truth(condition) {
    some(true) => []
    some(false) => replace(edit @open, [])
    none if condition.form is :pattern(_, _) => @branch(condition.span, :matches)
    none => @branch(span, :is_true(condition))
  }

  if condition.form is :pattern(captures, _) {
    for name in captures {
      @assign(Expr { span: condition.span, form: :variable(name) }, part_of(condition))
    }
  }

  // Where a key is missing, it has no old value.
  if places.key_test(condition) is some(asked) {
    holder = places.name_of(asked.holder) else panic("a key is in a place")
    if not asked.answer_if_missing { swap(edit @open, edit when_false) }
    @mention(condition.span, holder, :ends(asked.part[holder.size..]))
    if not asked.answer_if_missing { swap(edit @open, edit when_false) }
  }

  when_false
}

// Stands for some value that's taken out of another, as a loop's item is.
fn part_of(whole: Expr) -> Expr { Expr { span: whole.span, form: :opaque([whole]) } }

fn Builder.assign(edit self, target: Expr, value: Expr, is_stale: Bool = false) {
  if value.form is :own_copy(is_deep, entries) {
    return @assign_own_copy(target, value.span, is_deep, entries)
  }

  source = if is_stale { none } else { places.name_of(value) }
  match target.form {
    :variable(name) => {
      @add(target.span, :assigns(name, value))
      @mention(target.span, name, :binds(source))
    }
    :starred(rest) => @assign(rest, part_of(value))
    :collection(_, targets) => @unpack(targets, value)
    else => {
      @change_part(target)
      place = places.name_of(target) else return
      @mention(target.span, place, :assigns(value, Spelling { place, span: target.span }))
      @mention(target.span, place, :binds(source))
    }
  }
}

fn Builder.unpack(edit self, targets: [Expr], value: Expr) {
  if value.form is :collection(_, values)
      and values.size == targets.size
      and values.all(item => item.form is not :starred(_)) {
    // By the time that `a, b = b, a` assigns `b`, `a` names another holder.
    for at, target in targets {
      is_stale = targets[..at].any(earlier => places.is_within(values[at], earlier))
      @assign(target, values[at], is_stale)
    }
  } else {
    @may_raise(value.span)
    for target in targets { @assign(target, part_of(value)) }
  }
}

fn Builder.delete(edit self, target: Expr) {
  match target.form {
    :variable(name) => @end_variable(target.span, name)
    :collection(_, targets) => for each in targets { @delete(each) }
    else => {
      @change_part(target)
      if places.name_of(target) is some(part) { @remove(target.span, part) }
    }
  }
}

fn Builder.end_variable(edit self, span: Span, name: Str) {
  @add(span, :deletes(name))
  @mention(span, name, :binds(none))
}

fn Builder.block(edit self, statements: [Statement]) {
  for statement in statements {
    match statement {
      :evaluate(value) => @compute(value)
      :discard(value) => @compute_into([], value)
      :assign(targets, value) => @compute_into(targets, value)
      :starts(part, value) => if places.name_of(part) is some(place) {
        @mention(part.span, place, :starts(value))
      }
      :delete(targets) => for target in targets { @delete(target) }
      :conditional(arms, otherwise) => @conditional(arms, otherwise)
      :for_loop(target, items, blocks) => @for_loop(target, items, blocks)
      :while_loop(condition, blocks) => {
        start = @add(condition.span, :joins)
        finished = @test(condition)
        @loop_blocks(start, finished, blocks)
      }
      :try_except(body, handlers, otherwise) => @try_except(body, handlers, otherwise)
      :try_finally(body, cleanup) => @try_finally(body, cleanup)
      :jump(:raises) => @raise()
      :jump(kind) => @jump(kind)
      :gives(value) => @give(value)
    }
  }
}

fn Builder.conditional(edit self, arms: [Arm], otherwise: [Statement]) {
  var done = List<Int>()
  for arm in arms {
    when_false = @test(arm.condition)
    @block(arm.body)
    done += replace(edit @open, when_false)
  }

  @block(otherwise)
  @open += done
}

fn Builder.for_loop(edit self, target: Expr, items: Expr, blocks: LoopBlocks) {
  @compute(items)
  has_items = expressions.surely_has_items(items)
  first_item: List<Int> = if has_items { replace(edit @open, []) } else { [] }
  start = @add(items.span, :joins)
  if not has_items { @may_raise(items.span) }
  finished = @branch(items.span, :has_item)
  @open += first_item
  @hand_over(items)  // Taking an item moves a reader or a cursor on.
  @assign(target, part_of(items))
  @loop_blocks(start, finished, blocks)
}

fn Builder.loop_blocks(edit self, start: Int, take finished: List<Int>, blocks: LoopBlocks) {
  since = @jumps.size
  @block(blocks.body)
  continued = @land(:continues, since)
  broken = @land(:breaks, since)
  @open += continued
  end = @add(@steps[start].span, :joins)
  @steps[end].next.push(start)
  added = Loop { line: blocks.line, start, end }
  @all_loops.push(added)

  // A loop in a followed call's argument is built during that call, but isn't the helper's.
  if @steps[start].span.call == 0 { @loops.push(added) }

  @open = finished
  @block(blocks.otherwise)
  @open += broken
}

fn Builder.try_block(edit self, body: [Statement]) {
  @try_depth += 1
  @block(body)
  @try_depth -= 1
}

fn Builder.try_except(edit self, body: [Statement], handlers: [Handler], otherwise: [Statement]) {
  since = @jumps.size
  @try_block(body)
  raised = @land(:raises, since)
  @block(otherwise)

  var done = replace(edit @open, raised)
  for handler in handlers {
    @evaluate(handler.caught)
    uncaught: List<Int> = if handler.catches_all { [] } else { @test_handler(handler.caught) }
    @block(handler.body)
    done += replace(edit @open, uncaught)
  }

  @jump(:raises)
  @open = done
}

fn Builder.test_handler(edit self, caught: Expr) -> List<Int> {
  span = caught.span
  exception = Expr { span, form: :variable(current_exception) }
  @branch(span, :is_caught(Expr { span, form: :operation("catches", [caught, exception]) }))
}

// Each way out of the body gets its own copy of the cleanup. With one copy, a path could go in by
// `continue` and come out at the next statement.
fn Builder.try_finally(edit self, body: [Statement], cleanup: [Statement]) {
  since = @jumps.size
  @try_block(body)
  completed = replace(edit @open, [])
  ways_out = Jump.all.map(kind => PendingJump { kind, from: @land(kind, since) })
  for way in ways_out {
    if way.from.is_empty() { continue }
    @open = way.from
    @block(cleanup)
    @jump(way.kind)
  }

  @open = completed
  @block(cleanup)
}
