// What a path has learned from the branches that it took, so that it doesn't find `t.space` false
// at one `if` and true at the next.
import graph { Graph }
import ./expressions
import ./flow { Action, Sharing }
import ./pass { Pass, reached }
import ./places
import ./syntax { Expr, written_name }

// A topic is a condition whose answer stays the same until something in it changes.
pub data Fact {
  topic: Int,
  answer: Bool,

  // It comes from assigning a part, which any code that gets the holder might do again.
  is_presumed: Bool = false,
}

pub type Tracker {
  effects: List<Effect>,        // for each step
  is_needed: List<List<Bool>>,  // for each topic and step, whether a branch may still ask about it
  exposed: Set<Int>,            // the topics about something that a function can get at
}

data Effect {
  forgets: List<Int> = [],
  doubts: List<Int> = [],  // It forgets these if they were only presumed.
  learns: List<Fact> = [],

  // These topics are sharings. All that's ever known of one is that it doesn't hold.
  needs: List<Int> = [],
  shares: List<Share> = [],
}

// An assignment brings a sharing about, if the ones that it needs may hold just before it.
data Share { topic: Int, needs: List<Int> }

type Topics {
  keys: Set<Text> = Set(),
  by_name: Map<Text, List<Int>> = Map(),  // and by the prefix of each holder
  // the topics that may depend on any part of the objects that they name
  queries: Set<Int> = Set(),
}

pub fn Tracker.of(pass: Pass, shared_names: Set<Text>) -> Tracker {
  var topics = Topics {}, asked_at = Map<Int, List<Int>>()
  var effects = List.filled(pass.steps.size, Effect {})
  for at, step in pass.steps {
    :decides(:is_true(condition) | :is_caught(condition), answer) = step.action else continue
    fact = topics.add(condition, answer) else continue
    effects[at].learns.push(fact)
    asked_at.get_or_insert(fact.topic, []).push(at)
  }

  var exposed = Set<Int>()
  for name, about in topics.by_name {
    if shared_names.has(written_name(places.root(name))) { exposed.extend(about) }
  }

  for at, step in pass.steps {
    exposed.extend(topics.exposed_by(step.action))
    if topics.effect_of_change(step.action) is some(effect) { effects[at] = effect }
  }

  note_sharings(pass, edit effects, edit asked_at)

  // The methods that a followed question calls, such as `db.find(t)`, don't change its own answer.
  // Nor do the parts that it assigns, unless it also reads them.
  for topic in topics.queries {
    for asker in asked_at[topic] {
      for at in pass.call_ending_at(asker) {
        is_harmless = match pass.steps[at].action {
          :changes(_, _) => true
          :assigns(name, _) => places.is_part(name) and not topics.about(name).has(topic)
          else => false
        }

        if is_harmless { effects[at].forgets.retain(each => each != topic) }
      }
    }
  }

  // A fact may be needed in the next pass too.
  backward = Graph
    .filled_by(pass.steps.size, (edges, at) => {
      if at == pass.end() { edges.add(0) } else { edges.add_all(pass.steps[at].next) }
    })
    .reversed()

  is_needed = asked_at.map((topic, askers) => {
    reached(backward, askers, (later, _) => not effects[later].forgets.has(topic))
  })

  Tracker { effects, is_needed, exposed }
}

// Adds a topic for each sharing that only some paths have. Assigning or copying its name ends it.
fn note_sharings(pass: Pass, edit effects: [Effect], edit asked_at: Map<Int, List<Int>>) {
  var topics = Map<Sharing, Int>(), by_name = Map<Text, List<Int>>()
  for at, step in pass.steps {
    for sharing in step.through {
      topic = copy topics.get_or_insert(sharing, asked_at.size)
      by_name.get_or_insert(sharing.name, []).push_unique(topic)
      asked_at.get_or_insert(topic, []).push(at)
      effects[at].needs.push(topic)
    }
  }

  // A name's new sharings are settled at its assignment, since `row = row.blank` needs its old
  // ones.
  var assigned_at = Map<Text, Int>()
  for at, step in pass.steps {
    if step.action is :assigns(name, _) | :unshares(name) and by_name.get(name) is some(ended) {
      effects[at].learns += ended.map(topic => Fact { topic, answer: false })
      assigned_at[name] = at
    }

    :shares(sharing) = step.action else continue
    if topics.get(sharing) is some(topic) and assigned_at.get(sharing.name) is some(assignment) {
      share = Share { topic, needs: effects[at].needs }
      effects[assignment].shares.push(share)
    }
  }
}

fn may_hold(sharings: [Int], known: [Fact]) -> Bool {
  sharings.all(topic => not known.any(fact => fact.topic == topic))
}

// Whether a step may do what it says, on a path that knows these facts.
pub fn Tracker.allows(self, at: Int, known: [Fact]) -> Bool { may_hold(@effects[at].needs, known) }

fn Effect.ends(self, fact: Fact) -> Bool {
  @forgets.has(fact.topic) or (fact.is_presumed and @doubts.has(fact.topic))
}

// What's known after a step, or none if the step contradicts what was known.
pub fn Tracker.after(self, at: Int, known: [Fact]) -> List<Fact>? {
  effect = @effects[at]
  var facts = known.filter(fact => @is_needed[fact.topic][at] and not effect.ends(fact))
  if not @allows(at, known) { return facts }
  for fact in effect.learns {
    if facts.any(other => other.topic == fact.topic and other.answer != fact.answer) { return none }
    facts.push_unique(fact)
  }

  for share in effect.shares {
    if may_hold(share.needs, known) { facts.retain(fact => fact.topic != share.topic) }
  }

  facts
}

// What's still known when the next pass begins. A function such as `read_into(record)` may have put
// the next record into an object that it was given, or into a global.
pub fn Tracker.lasting(self, known: [Fact]) -> List<Fact> {
  known.filter(fact => not @exposed.has(fact.topic))
}

table opposite(operator: Str) -> Str? {
  "NotEq" => "Eq"
  "IsNot" => "Is"
  "NotIn" => "In"
  else    => none
}

fn Topics.add(edit self, condition: Expr, answer: Bool) -> Fact? {
  if condition.form is :comparison(operator, operands) and opposite(operator) is some(positive) {
    return @add(
      Expr { span: condition.span, form: :comparison(positive, copy operands) },
      not answer,
    )
  }

  key = try expressions.stable_key(condition)
  if @keys.position(key) is some(known) { return Fact { topic: known, answer } }

  topic = @keys.size
  @keys.add(key)
  if expressions.has_query(condition) { @queries.add(topic) }
  for name in expressions.dotted_names(condition) {
    for each in places.holders(name).map(places.inside) + [name] {
      edit about = @by_name.get_or_insert(each, [])
      if about.last() != topic { about.push(topic) }
    }
  }

  Fact { topic, answer }
}

fn Topics.about(self, name: Str) -> List<Int> { @by_name.get(name) else [] }

// For `t.lease`, these are the topics about any part of `t`.
fn Topics.about_object(self, name: Str) -> List<Int> {
  places.with_holders(name).flat_map(each => @about(each))
}

// The topics that a step doesn't plainly change, but might. `self.reader.advance()` may change
// `self.row`.
fn Topics.exposed_by(self, action: Action) -> List<Int> {
  match action {
    :hands_over(name) | :uses(name) => @about(name)
    :changes(name, _) => {
      forgotten = Set.of(@about(name))
      @about_object(name).filter(topic => not forgotten.has(topic))
    }
    else => []
  }
}

fn Topics.effect_of_change(self, action: Action) -> Effect? {
  if action is :uses(prefix) { return Effect { doubts: @about(prefix) } }
  :assigns(name, _) | :deletes(name) | :changes(name, _) = action else return none
  queries = @about_object(name).filter(topic => @queries.has(topic))

  // Assigning one key changes its holder too, but none of the other keys that are variables.
  var effect = Effect { forgets: @about(name) + queries }
  if action is not :changes(..) { effect.forgets += @about(places.inside(name)) }

  // After `found = False` or `space = None`, the usual tests of a flag have known answers.
  if action is :assigns(_, value) and value.form is :constant(text, is_true) {
    is_presumed = places.is_part(name)
    if @keys.position(name) is some(topic) {
      effect.learns.push(Fact { topic, answer: is_true, is_presumed })
    }

    if @keys.position(expressions.operation_key("Is", [name, "None"])) is some(topic) {
      effect.learns.push(Fact { topic, answer: text == "None", is_presumed })
    }
  }

  effect
}
