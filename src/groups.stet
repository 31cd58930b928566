// Lines added up by payee, territory or period. `S` is the sum that's kept for each group.
import ./line { Line }

pub type GroupBy = payee | territory | period

spec fn GroupBy.name_of(self, line: Line) -> [u8] {
  opaque

  match self {
    :payee => line.payee.bytes
    :territory => line.territory.bytes
    :period => "{line.period}".bytes
  }
}

spec fn GroupBy.members(self, name: [u8], lines: [Line]) -> List<Line> {
  lines.filter(line => @name_of(line) == name)
}

pub type Groups<S> { sums: Map<Text, S> = Map() }

pub fn Groups.new() -> Groups<S> { Groups {} }

// Each line is in its own group's sum and in no other, and no group is empty.
pub spec fn Groups.describe(
  self,
  by: GroupBy,
  lines: [Line],
  is_sum_of: fn(S, [Line]) -> Bool,
) -> Bool {
  (every line in lines {
    any name, _ in @sums { name.bytes == by.name_of(line) }
  })
    and every name, sum in @sums {
      by.members(name.bytes, lines).size > 0 and is_sum_of(sum, by.members(name.bytes, lines))
    }
}

// Has `add` count the line in its group's sum, which starts as `empty`.
pub inline fn Groups.add(edit self, by: GroupBy, line: Line, take empty: S, add: fn(edit S)) {
  match by {
    :payee => add(edit @sums.get_or_insert(line.payee, empty))
    :territory => add(edit @sums.get_or_insert(line.territory, empty))
    :period => add(edit @sums.get_or_insert("{line.period}", empty))
  }
}

// The line's own group has counted it, and every other is as it was.
pub proof fn joining_a_group<S>(
  after: Groups<S>,
  before: Groups<S>,
  by: GroupBy,
  lines: [Line],
  line: Line,
  is_sum_of: fn(S, [Line]) -> Bool,
) {
  spec own = by.name_of(line)

  require before.describe(by, lines, is_sum_of)
  require every name: Text {
    name.bytes == own or identical(after.sums.get(name), before.sums.get(name))
  }

  require any name, _ in after.sums { name.bytes == own }
  require every name, sum in after.sums {
    if name.bytes == own { is_sum_of(sum, by.members(own, lines) + [line]) }
  }

  claim after.describe(by, lines + [line], is_sum_of)

  prove every name, _ in after.sums {
    by.members(name.bytes, lines + [line])
      == if name.bytes == own {
        by.members(own, lines) + [line]
      } else {
        by.members(name.bytes, lines)
      }
  }
}

// Groups are sorted, so that a report doesn't depend on the order in which rows are stored.
pub inline fn Groups.each_sorted(self, visit: fn(Text, S)) {
  for name in @sums.keys().sorted() { visit(name, @sums[name]) }
}

// A row for each group, in that order.
pub spec fn Groups.rows(self, row_bytes: fn(Text, S) -> List<u8>) -> List<u8> {
  @sums.keys().sorted().flat_map(name => row_bytes(name, @sums[name]))
}
