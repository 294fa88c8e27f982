// Lines up parts that are alike in all the bodies of a choice.
import diff
import ./kinds { Comparison, Kinds, owners_of, positions }

// The position in each body of a part that they all have.
pub type Row = List<Size>

// The rows of the strictest likeness that has any.
pub fn strictest_rows(comparison: Comparison) -> List<Row> {
  for kinds in comparison.by_likeness {
    rows = line_up(kinds)
    if not rows.is_empty() { return rows }
  }

  []
}

// Lines up more parts between these rows, by each likeness in turn, but no `ignored` whole kind.
pub fn filled(take rows: List<Row>, comparison: Comparison, ignored: Set<Size>) -> List<Row> {
  whole = comparison.kinds(:whole)
  ends = whole.map(body => Size(body.size))
  for kinds in comparison.by_likeness {
    var found = List<Row>(), from = List.filled(ends.size, Size(0))
    for to in rows + [copy ends] {
      places = List.filled_by(ends.size, body => {
        positions(whole[body][from[body]..to[body]], kind => not ignored.has(kind))
          .map(at => Size(from[body] + at))
      })

      if places.all(own => not own.is_empty()) {
        between = List.filled_by(ends.size, body => places[body].map(at => kinds[body][at]))
        for row in line_up(between) {
          found.push(List.filled_by(ends.size, body => places[body][row[body]]))
        }
      }

      from = to.map(at => Size(at + 1))
      if to != ends { found.push(to) }
    }

    rows = found
  }

  rows
}

// Finds a sequence of kinds that all the bodies have.
fn line_up(kinds: Kinds) -> List<Row> {
  // A kind that some body lacks is left out first, or it could crowd out one that they all have.
  owners = owners_of(kinds)
  common = kinds.map(body => positions(body, kind => owners[kind].size == kinds.size))

  var rows: List<Row> = common[0].map(at => [at])
  for next in 1..kinds.size {
    changes = diff.items(rows.map(row => kinds[0][row[0]]), common[next].map(at => kinds[next][at]))
    rows = changes.filter_map(change => {
      :same(before, after) = change else return none
      rows[before] + [common[next][after]]
    })
  }

  rows
}
