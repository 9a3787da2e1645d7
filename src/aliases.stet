// Works out which holder a place means at each step, after lines such as `row = template`.
import graph
import ./flow { Flow, Loop, Sharing }
import ./parts { Mention }
import ./places

// Each `if t.a: row = row.a` doubles the holders that `row` may mean, and the paths that have to be
// told apart. Past this many, it isn't followed any further.
const max_choices = 16

// For each place that may share another's holder, all that it may mean. That includes its own name
// if it may also have a holder of its own.
pub type Aliases { meanings: Map<Text, List<Text>> = Map() }

// The name that a place goes by, on the paths that have these sharings.
pub data Target { name: Text, through: List<Sharing> = [] }

// Where a place is. After `row = template`, `row.fee` is at `template.fee`, but `row` is itself.
pub fn Aliases.slots(self, place: Str) -> List<Target> {
  if @meanings.is_empty() { return [Target { name: place }] }
  (owner, some(link)) = place.cut_last('.') else return [Target { name: place }]
  @holders(owner).map(holder => Target { ..holder, name: "{holder.name}.{link}" })
}

// The holder that's in a place.
pub fn Aliases.holders(self, place: Str) -> List<Target> {
  @slots(place).flat_map(slot => @holders_in(slot.name, slot.through))
}

fn Aliases.holders_in(self, slot: Str, through: [Sharing]) -> List<Target> {
  meant = @meant_by(slot)
  meant.map(holder => {
    is_sure = meant.size == 1 or holder == slot
    added: List<Sharing> = if is_sure { [] } else { [Sharing { name: slot, holder }] }
    Target { name: holder, through: through + added }
  })
}

// The holder that's in a place, and those that its parts share.
pub fn Aliases.holders_within(self, place: Str) -> List<Target> {
  var found = @holders(place), at = 0
  while found.get(at) is some(outer) {
    for each in @holders_inside(outer) {
      if not found.any(other => other.name == each.name) { found.push(each) }
    }

    at += 1
  }

  found
}

fn Aliases.holders_inside(self, outer: Target) -> List<Target> {
  @meanings
    .filter_map((name, _) => if places.is_inside(name, outer.name) { name } else { none })
    .flat_map(name => @holders_in(name, outer.through))
}

// Whether a place is given the holder that it has, as by `row = self.row` and `self.row = row`.
pub fn Aliases.is_kept(self, slot: Str, source: Str?) -> Bool {
  source is some(given) and @holders(given).any(holder => holder.name == slot)
}

// The holders that stop being shared when a place gets a copy of its own.
pub fn Aliases.parted_by_copy(self, place: Str, is_deep: Bool) -> List<Target> {
  @names_parted(place, is_deep)
    .flat_map(name => @holders_within(name).filter(holder => holder.name != name))
}

fn Aliases.names_parted(self, place: Str, is_deep: Bool) -> List<Text> {
  slots = @slots(place)
  @meanings.keys()
    .filter(name => (@meanings[name] + [name]).any(each => is_copied(each, slots, is_deep)))
}

// A copy needn't part a name that the loop has finished with, since nothing is read through that.
fn Aliases.before_copy(self, flow: Flow, mention: Mention, is_deep: Bool) -> Aliases {
  var kept = copy self
  for name in @names_parted(mention.place, is_deep) {
    if not places.is_part(name) and not is_read_after(flow, mention.after, name) {
      kept.set(name, [name])
    }
  }

  kept
}

fn is_read_after(flow: Flow, from: Int, name: Str) -> Bool {
  around = flow.loops.last_where(each => each.has(from)) else return false
  graph
    .reachable(
      [from],
      at => flow.steps[at].next.filter(
        to => around.has(to) and not flow.steps[to].overwrites(name)
      ),
    )
    .any(at => flow.steps[at].reads(name))
}

// A copy that isn't deep has the same holders inside it.
fn is_copied(name: Str, slots: [Target], is_deep: Bool) -> Bool {
  slots.any(slot => name == slot.name or (is_deep and places.is_inside(name, slot.name)))
}

fn Aliases.meant_by(self, name: Str) -> List<Text> { @meanings.get(name) else [name] }

fn Aliases.set(edit self, name: Str, take meant: List<Text>) {
  meant.sort()
  meant.dedup()
  if meant is [only] and only == name {
    _ = @meanings.swap_remove(name)
  } else {
    @meanings[name] = meant
  }
}

// What shared a holder that's been replaced has it to itself.
fn Aliases.drop(edit self, is_replaced: fn(Str) -> Bool) {
  for name in @meanings.keys() {
    if is_replaced(name) {
      @set(name, [name])
    } else if @meanings[name].any(holder => is_replaced(holder)) {
      @set(name, @meanings[name].map(holder => if is_replaced(holder) { name } else { holder }))
    }
  }
}

fn Aliases.bind(edit self, slot: Str, given: [Text]) {
  if not given.has(slot) { @renew(slot) }

  // `node = node.next` moves on to a holder that no longer has another name.
  @set(slot, given.map(holder => if places.is_inside(holder, slot) { "{slot}" } else { holder }))
}

// Returns false if the place may get too many holders to follow, and so is taken to get a new one.
fn Aliases.apply(edit self, mention: Mention, source_limit: Int) -> ignorable Bool {
  match mention.touch {
    :binds(source) => {
      given = source.map(place => @holders(place).map(holder => holder.name)) else []
      is_moving_on = source is some(place) and places.is_inside(place, mention.place)
      limit = if is_moving_on { min(source_limit, max_choices) } else { source_limit }
      is_known = 0 < given.size <= limit
      for slot in @slots(mention.place) {
        if is_known { @bind(slot.name, given) } else { @renew(slot.name) }
      }

      return given.size <= limit
    }
    :copies(is_deep) => {
      slots = @slots(mention.place)
      @drop(name => is_copied(name, slots, is_deep))
    }
    :ends(links) => for holder in @holders(mention.place) {
      @drop(name => name.starts_with(holder.name + links))
    }
    else => {}
  }

  true
}

fn Aliases.renew(edit self, slot: Str) {
  @drop(name => name == slot or places.is_inside(name, slot))
}

// A long script would otherwise carry every name that it has finished with.
fn Aliases.prune(edit self, last_needed: Map<Text, Int>, at: Int) {
  @meanings.retain((name, _) => places.is_part(name) or last_needed[name] >= at)
}

fn Aliases.merged(self, other: Aliases) -> Aliases {
  var both = Aliases {}
  for name in @meanings.keys() + other.meanings.keys() {
    both.set(name, @meant_by(name) + other.meant_by(name))
  }

  both
}

// What holds as a pass begins, given what does above the loop and at the end of the pass before. An
// alias that only the first pass has, such as `node = head`, doesn't last, so it's left out.
fn Aliases.entering(self, within: [Mention], at_end: Aliases) -> Aliases {
  var lasting = copy self
  for mention in within {
    if lasting.meanings.is_empty() { break }
    lasting.apply(mention, source_limit: 0)
  }

  for name, meant in at_end.meanings {
    is_as_above = @meant_by(name).all(holder => meant.has(holder))
    lasting.set(name, if is_as_above { meant } else { meant + lasting.meant_by(name) })
  }

  lasting
}

// The aliases all through a scope. Steps in a row mostly have the same, so they share a version.
pub type History {
  versions: List<Aliases> = [Aliases {}],
  before_step: List<Int> = [],
  before_mention: List<Int> = [],
  pub readonly strays: Set<Text> = Set(),  // the places that had too many holders to follow
}

pub fn History.at_step(self, at: Int) -> read Aliases { @versions[@before_step[at]] }

pub fn History.at_mention(self, index: Int) -> read Aliases { @versions[@before_mention[index]] }

// The first trace finds what each pass leaves for the next.
pub fn History.of(flow: Flow, mentions: [Mention]) -> History {
  first = trace(flow, mentions, Map())
  at_ends = Map.of(flow.all_loops, around => (around.start, copy first.at_step(around.end)))
  if at_ends.all((_, each) => each.meanings.is_empty()) { return first }
  var second = trace(flow, mentions, at_ends)
  second.strays.add_all(first.strays)
  second
}

fn History.add(edit self, take aliases: Aliases, like: Int) -> Int {
  if aliases == @versions[like] { return like }
  @versions.push(aliases)
  @versions.size - 1
}

fn History.merge(edit self, arriving: [Int]) -> Int {
  [first, ..] = arriving else return 0
  if arriving.all(version => version == first) { return first }
  var merged = copy @versions[first]
  for version in arriving[1..] { merged = merged.merged(@versions[version]) }
  @add(merged, first)
}

fn trace(flow: Flow, mentions: [Mention], at_ends: Map<Int, Aliases>) -> History {
  loops = Map.of(flow.all_loops, around => (around.start, around))
  last_needed = find_last_needed(flow.loops, mentions)

  // A place can only have more meanings than this if each choice of a part multiplies them.
  source_limit = max(mentions.count(each => each.touch is :binds(some(_))), max_choices)

  var history = History {}, arriving = List.filled(flow.steps.size, List<Int>())
  arriving[0].push(0)
  for at, step in flow.steps {
    // A loop that's sure to run is entered below its first step.
    if loops.get(at) is some(around) {
      for inside in at + 1..=around.end { arriving[at] += replace(edit arriving[inside], []) }
    }

    var version = history.merge(arriving[at])
    if loops.get(at) is some(around) {
      at_end = at_ends.get(at) else Aliases {}
      var entered = history.versions[version].entering(parts.mentions_in(mentions, around), at_end)
      entered.prune(last_needed, at)
      version = history.add(entered, version)
    }

    history.before_step.push(version)
    while mentions.get(history.before_mention.size) is some(mention) and mention.after == at {
      if mention.touch is :copies(is_deep) {
        version =
          history.add(history.versions[version].before_copy(flow, mention, is_deep), version)
      }

      history.before_mention.push(version)
      if mention.touch is not :binds(_) | :copies(_) | :ends(_) { continue }
      var aliases = copy history.versions[version]
      if not aliases.apply(mention, source_limit) { history.strays.add(mention.place) }
      aliases.prune(last_needed, at)
      version = history.add(aliases, version)
    }

    if arriving[at].is_empty() { continue }
    for to in step.next {
      if to > at { arriving[to].push_unique(version) }
    }
  }

  history
}

// For each plain name, the last step after which it can be mentioned.
fn find_last_needed(loops: [Loop], mentions: [Mention]) -> Map<Text, Int> {
  var found = Map.of(mentions, each => ("{places.root(each.place)}", each.after))
  outermost = parts.outermost(loops)
  for _, edit last in found {
    around = outermost.get(outermost.partition_point(each => each.end < last)) else continue
    if around.has(last) { last = around.end }
  }

  found
}
