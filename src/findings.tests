// Puts everyday patterns together in one loop, where each has to keep the name that it has alone.
import ./samples { kinds_in }

type Pattern =
  | total
  | subtotal
  | batch
  | streak
  | previous
  | lookup
  | baseline
  | connection
  | best
  | largest
  | defaulted
  | guarded
  | parking
  | taxed
  | pet
  | meter
  | over_limit
  | roommate
  | garage

// A slash separates statements. # stands for a number that keeps each pattern's variables apart.
table statements(pattern: Pattern) -> Str {
  :total      => "sum# += t.rent / log(sum#)"
  :subtotal   => "if t.lot != lot#: lot# = t.lot; sum# = 5 / sum# += t.rent"
  :batch      => "sum# += t.rent / if t.space: log(sum#); sum# = 0"
  :streak     => "if t.late: run# += t.days\nelse: run# = t.days / log(run#)"
  :previous   => "log(t.meter - last#) / last# = t.meter"
  :lookup     => "if t.lot != lot#: rate# = rates[t.lot] / log(rate#) / lot# = t.lot"
  :baseline   => "if i == 0: base# = t.rent / log(base#)"
  :connection => "if db# is None: db# = connect() / log(db#)"
  :best       => "if t.rent > top#: top# = t.rent; who# = t / log(who#)"
  :largest    => "top# = max(top#, t.rent) / log(top#)"
  :defaulted  => "fee# = 0 / if t.space: fee# = t.fee / bill(fee#)"
  :guarded    => "if t.has_space(): fee# = t.fee / if t.late and t.has_space(): bill(fee#)"
  :parking    => "if t.space: fee# = t.fee / bill(fee#)"
  :taxed      => "if t.space or t.late: fee# = 50 / fee# += tax / bill(fee#)"
  :pet        => "if t.space: fee# = t.fee\nelif t.pet: fee# += 25 / bill(fee#)"
  :meter      => "if t.meter > top#: used# = t.meter - top#; top# = t.meter / bill(used#)"
  :over_limit => "sum# += t.rent / if sum# > t.limit: fee# = t.fee / bill(fee#)"
  :roommate   => "if t.unit == last#: cut# = t.rent / bill(cut#) / last# = t.unit"
  :garage     => "if t.rent > top#:\n top# = t.rent\n if t.space: fee# = t.fee / bill(fee#)"
}

table names(pattern: Pattern) -> Str {
  :total      => "sum#: running_total"
  :subtotal   => "lot#: previous_item, sum#: running_total"
  :batch      => "sum#: running_total"
  :streak     => "run#: running_total"
  :previous   => "last#: previous_item"
  :lookup     => "lot#: previous_item, rate#: previous_item"
  :baseline   => "base#: previous_item"
  :connection => "db#: previous_item"
  :best       => "top#: best_so_far, who#: best_so_far"
  :largest    => "top#: best_so_far"
  :defaulted  => ""
  :guarded    => ""
  :parking    => "fee#: likely_leak"
  :taxed      => "fee#: likely_leak"
  :pet        => "fee#: likely_leak"
  :meter      => "top#: best_so_far, used#: likely_leak"
  :over_limit => "fee#: likely_leak, sum#: running_total"
  :roommate   => "cut#: likely_leak, last#: previous_item"
  :garage     => "fee#: likely_leak, top#: best_so_far"
}

table Heading | code: Str {
  plain       | "if True:"
  filtered    | "if t.active and not t.away:"
  skipping    | "if t.away: continue\n else:"
  managed     | "with open(t.file) as file:"
}

type Patterns = List<Pattern> where 1 <= it.size <= 5

// `turns` says which of the unfinished patterns gives the next statement.
fn interleave(heading: Heading, patterns: [Pattern], turns: [u8]) -> Text {
  var waiting = List.filled_by(patterns.size, at => {
    code = statements(patterns[at]).replace("#", "{at}").replace("\n", "\n  ")
    code.split_text(" / ").map(statement => "  {statement}\n")
  })

  var source = "for i, t in enumerate(tenants):\n {heading.code}\n"
  for turn in turns {
    if waiting.is_empty() { break }
    source.add(waiting[Int(turn) % waiting.size].remove(0))
    waiting.retain(rest => not rest.is_empty())
  }

  source + waiting.map(rest => rest.join("")).join("")
}

fn verdicts(patterns: [Pattern]) -> Text {
  var found = List<Text>()
  for at, pattern in patterns {
    found += names(pattern).split_text(", ").map(each => each.replace("#", "{at}"))
  }

  found.filter(each => not each.is_empty()).sorted().join(", ")
}

test "any two patterns keep their names" {
  for one in Pattern.all {
    for other in Pattern.all {
      expect kinds_in(interleave(:plain, [one, other], [0, 1, 0, 1])) == verdicts([one, other])
    }
  }
}

test "patterns keep their names however they're mixed" (
  heading: Heading,
  patterns: Patterns,
  turns: [u8],
) {
  expect kinds_in(interleave(heading, patterns, turns)) == verdicts(patterns)
}

const mark = "  # leftover: ok"

test "marks on every line accept the leaks, and change nothing else" (
  heading: Heading,
  patterns: Patterns,
  turns: [u8],
) {
  source = interleave(heading, patterns, turns).replace("\n", "{mark}\n")
  expect kinds_in(source) == verdicts(patterns).replace("likely_leak", "accepted")
}
