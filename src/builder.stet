// Lays out a graph's branches, jumps and loops. What a line does with its values is left to
// values.stet, which leaves followed calls to helpers.stet, and a row's methods to
// row_methods.stet.
import graph
import ./expressions
import ./flow { Action, Loop, Question, Step }
import ./helpers { Follower }
import ./parts { Lookup, Mention, Touch }
import ./places
import ./syntax { Arm, Clause, Expr, Handler, Jump, LoopBlocks, Span, Statement }
import ./values

pub type Builder {
  pub steps: List<Step> = [],
  pub loops: List<Loop> = [],
  pub all_loops: List<Loop> = [],
  pub readonly mentions: List<Mention> = [],
  pub readonly lookups: List<Lookup> = [],
  pub open: List<Int> = [],  // the steps that lead to whichever is added next
  pub follower: Follower,
  safe_lookups: Set<Span>,
  jumps: List<PendingJump> = [],
  try_depth: Int = 0,
}

pub fn Builder.new(take follower: Follower, take safe_lookups: Set<Span> = Set()) -> Builder {
  Builder { follower, safe_lookups }
}

// A jump that's waiting for the statement around it to say where it lands.
data PendingJump { kind: Jump, from: List<Int> }

pub fn Builder.add(edit self, span: Span, take action: Action) -> ignorable Int {
  added = @steps.size
  @steps.push(Step { span, action })
  for from in replace(edit @open, [added]) { @steps[from].next.push(added) }
  added
}

// Nothing may be put between the two sides of a branch.
pub fn Builder.mention(edit self, span: Span, place: Str, take touch: Touch) {
  last = @steps.size - 1
  is_alone = @open is [only] and only == last and @steps[last].action is not :decides(..)
  after = if is_alone { last } else { @add(span, :joins) }
  @mentions.push(Mention { after, span, place, touch })
}

pub fn Builder.can_get_here(self, is_avoided: fn(Int) -> Bool) -> Bool {
  found = graph.reachable([0], at => @steps[at].next.filter(to => not is_avoided(to)))
  @open.any(at => found.has(at))
}

// Goes on along the side whose answer is yes, and returns the other.
fn Builder.branch(edit self, span: Span, question: Question) -> List<Int> {
  before = copy @open
  no = @add(span, :decides(question, false))
  @open = before
  @add(span, :decides(question, true))
  [no]
}

pub fn Builder.jump(edit self, kind: Jump) {
  from = replace(edit @open, [])
  @jumps.push(PendingJump { kind, from })
}

// Removes the jumps of one kind, apart from the first `since`, and returns where they're from.
fn Builder.land(edit self, kind: Jump, since: Int) -> List<Int> {
  var landed = List<Int>()
  recent = @jumps.split_off(since)
  for pending in take recent {
    if pending.kind == kind { landed += pending.from } else { @jumps.push(pending) }
  }

  landed
}

// A name that no script can use. Handlers ask about it, so two for the same class answer alike.
const current_exception = "<exception>"

fn Builder.raise(edit self) {
  from = @open.first() else return
  @add(@steps[from].span, :changes(current_exception, false))
  @jump(:raises)
}

pub fn Builder.is_in_try(self) -> Bool { @try_depth > 0 }

// Outside any `try`, an exception ends every loop in the scope, so it needs no branch.
pub fn Builder.may_raise(edit self, span: Span) {
  if not @is_in_try() { return }
  completed = @branch(span, :raises)
  @raise()
  @open = completed
}

// The same, for what may be known to raise only if one of some parts is missing.
pub fn Builder.may_miss(edit self, span: Span, take needed: List<Text>?, is_read: Bool) {
  if not @is_in_try() or @safe_lookups.has(span) { return }
  if needed is some(names) {
    @lookups.push(Lookup { at: @steps.size, span, parts: names, is_read })
  }

  @may_raise(span)
}

// Goes on as if the condition were true, and returns the steps after which it's false. If it's what
// a helper returns, and is a single test, then the branch is the one at the call.
pub fn Builder.test(edit self, condition: Expr, call_span: Span? = none) -> List<Int> {
  match condition.form {
    :negation(operand) => {
      when_true = @test(operand)
      replace(edit @open, when_true)
    }
    :all_of(operands) => operands.flat_map(operand => @test(operand))
    :any_of(operands) => {
      var when_true = List<Int>()
      for operand in operands {
        when_false = @test(operand)
        when_true += replace(edit @open, when_false)
      }

      replace(edit @open, when_true)
    }
    :followed(call, written) => helpers.test_call(edit self, call, written)
    else => @test_simple(condition, call_span else condition.span)
  }
}

fn Builder.test_simple(edit self, condition: Expr, span: Span) -> List<Int> {
  values.compute(edit self, condition)
  var when_false: List<Int> = match expressions.fixed_truth(condition) {
    some(true) => []
    some(false) => replace(edit @open, [])
    none if condition.form is :pattern(_, _) => @branch(condition.span, :matches)
    none => @branch(span, :is_true(condition))
  }

  if condition.form is :pattern(captures, _) {
    for name in captures {
      values.assign(
        edit self,
        Expr { span: condition.span, form: :variable(name) },
        values.part_of(condition),
      )
    }
  }

  // Where a key is missing, it has no old value.
  if places.key_test(condition) is some(asked) {
    holder = places.name_of(asked.holder) else panic("a key is in a place")
    if not asked.answer_if_missing { swap(edit @open, edit when_false) }
    @mention(condition.span, holder, :ends(asked.part[holder.size..]))
    if not asked.answer_if_missing { swap(edit @open, edit when_false) }
  }

  when_false
}

pub fn Builder.block(edit self, statements: [Statement]) {
  for statement in statements {
    match statement {
      :evaluate(value) => values.compute(edit self, value)
      :discard(value) => values.compute_into(edit self, [], value)
      :assign(targets, value) => values.compute_into(edit self, targets, value)
      :starts(part, value) => if places.name_of(part) is some(place) {
        @mention(part.span, place, :starts(value))
      }
      :delete(targets) => for target in targets { values.delete(edit self, target) }
      :conditional(arms, otherwise) => @conditional(arms, otherwise)
      :for_loop(target, items, blocks) => @for_loop(target, items, blocks)
      :while_loop(condition, blocks) => {
        start = @add(condition.span, :joins)
        finished = @test(condition)
        @loop_blocks(start, finished, blocks)
      }
      :try_except(body, handlers, otherwise) => @try_except(body, handlers, otherwise)
      :try_finally(body, cleanup) => @try_finally(body, cleanup)
      :jump(:raises) => @raise()
      :jump(kind) => @jump(kind)
      :gives(value) => helpers.give(edit self, value)
    }
  }
}

// Adds a helper's lines, and goes on from where they return. It gives back the steps after which
// they return false.
pub fn Builder.returning_block(edit self, statements: [Statement]) -> List<Int> {
  since = @jumps.size
  @block(statements)
  @open = @land(:returns, since)
  @land(:returns_false, since)
}

fn Builder.conditional(edit self, arms: [Arm], otherwise: [Statement]) {
  var done = List<Int>()
  for arm in arms {
    when_false = @test(arm.condition)
    @block(arm.body)
    done += replace(edit @open, when_false)
  }

  @block(otherwise)
  @open += done
}

fn Builder.for_loop(edit self, target: Expr, items: Expr, blocks: LoopBlocks) {
  values.compute(edit self, items)
  has_items = expressions.surely_has_items(items)
  first_item: List<Int> = if has_items { replace(edit @open, []) } else { [] }
  start = @add(items.span, :joins)
  if not has_items { @may_raise(items.span) }
  finished = @branch(items.span, :has_item)
  @open += first_item
  values.hand_over(edit self, items)  // Taking an item moves a reader or a cursor on.
  values.assign(edit self, target, values.part_of(items))
  @loop_blocks(start, finished, blocks)
}

fn Builder.loop_blocks(edit self, start: Int, take finished: List<Int>, blocks: LoopBlocks) {
  since = @jumps.size
  @block(blocks.body)
  continued = @land(:continues, since)
  broken = @land(:breaks, since)
  @open += continued
  end = @add(@steps[start].span, :joins)
  @steps[end].next.push(start)
  added = Loop { line: blocks.line, start, end }
  @all_loops.push(added)

  // A loop in a followed call's argument is built during that call, but isn't the helper's.
  if @steps[start].span.call == 0 { @loops.push(added) }

  @open = finished
  @block(blocks.otherwise)
  @open += broken
}

pub fn Builder.comprehension(edit self, span: Span, clauses: [Clause], results: [Expr]) {
  @block(spelled_out(span, clauses, results))
}

// The loops and branches that a comprehension stands for. Its own names have no value as it begins,
// and lose theirs at the end of each pass, so they're never carried.
fn spelled_out(span: Span, clauses: [Clause], results: [Expr]) -> List<Statement> {
  var body = results.map(each => Statement.evaluate(each))
  for clause in reverse clauses {
    body = match clause {
      :filters(condition) => [:conditional([Arm { condition, body }], [])]
      :repeats(line, target, items, names) => {
        body.push(deletion(span, names))
        [:for_loop(target, items, LoopBlocks { line, body, otherwise: [] })]
      }
    }
  }

  body.insert(0, deletion(span, expressions.own_names(clauses)))
  body
}

fn deletion(span: Span, names: [Text]) -> Statement {
  :delete(names.map(name => Expr { span, form: :variable(name) }))
}

fn Builder.try_block(edit self, body: [Statement]) {
  @try_depth += 1
  @block(body)
  @try_depth -= 1
}

fn Builder.try_except(edit self, body: [Statement], handlers: [Handler], otherwise: [Statement]) {
  since = @jumps.size
  @try_block(body)
  raised = @land(:raises, since)
  @block(otherwise)

  var done = replace(edit @open, raised)
  for handler in handlers {
    values.evaluate(edit self, handler.caught)
    uncaught: List<Int> = if handler.catches_all { [] } else { @test_handler(handler.caught) }
    @block(handler.body)
    done += replace(edit @open, uncaught)
  }

  @jump(:raises)
  @open = done
}

fn Builder.test_handler(edit self, caught: Expr) -> List<Int> {
  span = caught.span
  exception = Expr { span, form: :variable(current_exception) }
  @branch(span, :is_caught(Expr { span, form: :catches(caught, exception) }))
}

// Each way out of the body gets its own copy of the cleanup. With one copy, a path could go in by
// `continue` and come out at the next statement.
fn Builder.try_finally(edit self, body: [Statement], cleanup: [Statement]) {
  since = @jumps.size
  @try_block(body)
  completed = replace(edit @open, [])
  ways_out = Jump.all.map(kind => PendingJump { kind, from: @land(kind, since) })
  for way in ways_out {
    if way.from.is_empty() { continue }
    @open = way.from
    @block(cleanup)
    @jump(way.kind)
  }

  @open = completed
  @block(cleanup)
}
