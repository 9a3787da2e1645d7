// A stray is a holder that a place gets from too many choices to follow, so that it's taken to be
// new. This works out whether that may hide a leak. Wherever it can't tell, it says that it may.
import graph
import ./flow { Flow }
import ./parts { Mention }
import ./pass { Pass }
import ./places

// The graph has no steps for its parts yet. `strays` has the places that were given one.
pub fn may_hide_leak(flow: Flow, mentions: [Mention], strays: Set<Text>) -> Bool {
  if strays.is_empty() { return false }

  sources = Sources.of(mentions)
  flow.loops.any(around => {
    pass = Pass.of(flow, around)
    within = parts.mentions_in(mentions, around)
      .map(each => Mention { ..each, after: each.after - around.start })
    assigned = Set.of(within.filter(each => is_replacement(each)).map(each => each.place))
    assigned.any(part => {
      origins = sources.origins(holder_of(part))
      may_last = origins.any(name => not pass.unassigned_reads(name).is_empty())
      if not may_last or not strays.any(place => sources.may_lead_to(place, origins)) {
        return false
      }

      reads =
        within.filter(each => may_read(each, part) and sources.may_lead_to(each.place, origins))
      may_be_skipped(pass, within, part, reads)
    })
  })
}

// An assignment that builds on the old value, such as `row.total += rent`, is never a leak's.
fn is_replacement(mention: Mention) -> Bool {
  mention.touch is :assigns(value, _) and not places.is_read_by(value, mention.place)
}

fn may_read(mention: Mention, part: Str) -> Bool {
  match mention.touch {
    :uses | :lends(..) | :copies(_) => true
    :reaches => pieces(mention.place).has(last_piece(part))
    else => false
  }
}

fn ends_value(mention: Mention, part: Str) -> Bool {
  match mention.touch {
    :assigns(..) | :deletes => mention.place == part
    :ends(links) => part.starts_with(mention.place + links)
    else => false
  }
}

// Whether a pass can turn away from one of a part's assignments, and get to a read of its old
// value.
fn may_be_skipped(pass: Pass, within: [Mention], part: Str, reads: [Mention]) -> Bool {
  // For each step that may give the part another holder, whether that's sure to be a new one.
  holder_pieces = pieces(holder_of(part))
  var bindings = Map.of_pairs([(0, false)])
  for each in within {
    if each.touch is :binds(_) | :copies(_) and holder_pieces.has(last_piece(each.place)) {
      bindings[each.after] =
        each.touch is not :binds(some(_)) and places.is_inside(part, each.place)
    }
  }

  // Where the same bindings are in force, the part may be in the same holders.
  endings = within.filter(each => ends_value(each, part))
  endings.group_by(each => in_force(pass, bindings, each.after)).any((made_at, alike) => {
    if made_at.all(at => bindings[at]) { return false }
    ended_at = Set.of(alike.map(each => each.after))
    is_old = pass.following(0, at => ended_at.has(at))
    alike.filter(each => is_replacement(each)).any(assignment => {
      is_approaching = pass.approaching(assignment.after)
      reads.any(each => is_old[each.after] and not is_approaching[each.after])
    })
  })
}

// The bindings that may be the latest, as a pass gets to a step.
fn in_force(pass: Pass, bindings: Map<Int, Bool>, goal: Int) -> List<Int> {
  leads_there = pass.leading_to(goal, at => bindings.has(at))
  bindings.keys().filter(at => pass.steps[at].next.any(to => leads_there[to]))
}

// Where holders come from, anywhere in a scope. All fields or keys that are spelled alike count as
// one.
type Sources {
  given: Map<Text, List<Text>> = Map(),  // for each name or link, the pieces of what it's assigned
  stored: Set<Text> = Set(),             // the origins of all that's put in a part
  stored_in: Set<Text> = Set(),          // the origins of those parts' holders
}

fn Sources.of(mentions: [Mention]) -> Sources {
  var sources = Sources {}, stored = List<Text>(), stored_in = List<Text>()
  for each in mentions {
    :binds(some(source)) = each.touch else continue
    sources.given.get_or_insert(last_piece(each.place), []).append(pieces(source))
    if places.is_part(each.place) {
      stored += pieces(source)
      stored_in += pieces(holder_of(each.place))
    }
  }

  sources.stored = sources.names_behind(stored)
  sources.stored_in = sources.names_behind(stored_in)
  sources
}

// The names that a place's holder may have been taken from, including its own.
fn Sources.origins(self, place: Str) -> Set<Text> { @names_behind(pieces(place)) }

fn Sources.names_behind(self, starts: [Text]) -> Set<Text> {
  var found = graph.reachable(starts, piece => @given.get(piece) else [])
  found.retain(piece => not places.is_part(piece))
  found
}

// Whether a place may be or contain a holder that has these origins.
fn Sources.may_lead_to(self, place: Str, origins: Set<Text>) -> Bool {
  own = @origins(place)
  own.has_any(origins) or (own.has_any(@stored_in) and origins.has_any(@stored))
}

fn holder_of(part: Str) -> Str { part.cut_last('.').0 }

// For `self.row.fee`, these are `self`, `.row` and `.fee`.
fn pieces(place: Str) -> List<Text> { places.with_holders(place).map(each => last_piece(each)) }

fn last_piece(place: Str) -> Text { place[(place.find_last('.') else 0)..] }
