// Works out what one of the script's own functions may do with a holder that it's lent.
import ./parts { Touch }
import ./places
import ./syntax { Borrower, How, Link, Usage }

pub data Deed { place: Text, how: How }

// `names_for` gives the holders that a place may mean, if there's anything of interest in them.
// That keeps a function which calls itself with `node.next` from leading on for ever.
pub fn deeds(
  usages: [List<Usage>],
  usage: Int,
  holder: Str,
  names_for: fn(Str) -> List<Text>,
) -> List<Deed> {
  var found = List<Deed>(), seen = Set<(Int, List<Text>)>()
  var waiting: List<(Int, Text)> = [(usage, holder)]
  while waiting.pop() is some((number, place)) {
    names = names_for(place)
    if names.is_empty() or not seen.add((number, names)) { continue }
    for each in usages[number] {
      part = place + each.path.map(link_name).join("")
      found.push(Deed { place: part, how: each.how })
      if each.how is :passes(next) { waiting.push((next, part)) }
      if each.how is :assigns {
        found.push(Deed { place: part.cut_last('.').0, how: :reaches })
      }
    }
  }

  found
}

// What a deed comes to at the call. No assignment is sure to be made.
pub fn touches(how: How, borrower: Borrower) -> List<Touch> {
  match how {
    :reaches | :passes(_) => [:reaches]
    :changes if borrower is :method => [:reaches, :uses, :changes(false), :changes_inside]
    :uses | :changes => [:reaches, :uses]
    :assigns => [:changes(false), :changes_inside]
    :empties => [:reaches, :changes_inside]
  }
}

fn link_name(link: Link) -> Text {
  match link {
    :field(name) => ".{name}"
    :key(literal) => places.key_link(literal)
  }
}
