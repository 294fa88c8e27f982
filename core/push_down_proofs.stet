// Why moving a choice below another leaves no alternative out of reach, and forgets no option.
part of push_down

// The column could be an alternative of a choice of this dimension that replaces the given one.
spec fn is_tidy_column<T: Key + Copy + Owned>(
  choice: Choice<T>,
  dimension: Text,
  column: Alternative<T>,
) -> Bool {
  opaque
  not column.is_otherwise
    and choice.is_tidily_met_by(column.parts)
    and if choice.is_consistent() {
      every option: Text {
        if lists(column.parts, dimension, option) { column.options.has(option) }
      }
    }
}

// The parts cover what each row's alternative at this position does.
spec fn is_full_column<T: Key + Copy + Owned>(
  choice: Choice<T>,
  rows: [List<Alternative<T>>],
  at: Int,
  parts: [Part<T>],
) -> Bool {
  opaque
  every config: Configuration {
    if choice.is_consistent()
        and choice.fork.branch(config) is some(i)
        and i < rows.size
        and 0 <= at < rows[i].size
        and are_covered(rows[i][at].parts, config) {
      are_covered(parts, config)
    }
  }
}

proof fn column_is_tidy<T: Key + Copy + Owned>(
  choice: Choice<T>,
  dimension: Text,
  rows: [List<Alternative<T>>],
  at: Int,
  inner: Choice<T>,
  column: Alternative<T>,
) {
  require rows.size == choice.bodies.size, rows.size == inner.bodies.size, rows.size >= 2
  require every i, row in rows {
    choice.bodies[i] == [Part.choice(dimension, row)]
      and 0 <= at < row.size
      and row[at].options == column.options
      and inner.bodies[i] == row[at].parts
  }

  require identical(inner.fork, choice.fork),
    inner.is_tidily_met_by(column.parts),
    not column.is_otherwise
  require inner.is_fully_met_by(column.parts)
  claim is_tidy_column(choice, dimension, column) and is_full_column(choice, rows, at, column.parts)

  if choice.is_consistent() {
    // Two bodies can't both list an option of the choice's own dimension.
    prove is_consistent(choice.bodies[0]) and column.options.size > 0
    prove lists(choice.bodies[1], dimension, column.options[0])

    prove every i, body in inner.bodies {
      is_consistent(body) and every name: Text {
        every option: Text {
          if lists(body, name, option) {
            lists(choice.bodies[i], name, option)
              and (name != dimension or column.options.has(option))
          }
        }
      }
    }
  }
}

proof fn swapped_is_tidy<T: Key + Copy + Owned>(
  choice: Choice<T>,
  dimension: Text,
  first: List<Alternative<T>>,
  columns: List<Alternative<T>>,
) {
  require choice.bodies.size > 0, choice.bodies[0] == [Part.choice(dimension, first)]
  require list_the_same(columns, first),
    every column in columns { is_tidy_column(choice, dimension, column) }
  claim choice.is_tidily_met_by([Part.choice(dimension, columns)])

  if choice.is_consistent() {
    prove every option: Text { chosen(first, option) == chosen(columns, option) }
  }
}

proof fn swapped_is_full<T: Key + Copy + Owned>(
  choice: Choice<T>,
  dimension: Text,
  rows: [List<Alternative<T>>],
  columns: List<Alternative<T>>,
) {
  require rows.size == choice.bodies.size
  require every i, row in rows {
    choice.bodies[i] == [Part.choice(dimension, row)] and list_the_same(row, columns)
  }

  require every at, column in columns { is_full_column(choice, rows, at, column.parts) }
  claim choice.is_fully_met_by([Part.choice(dimension, columns)])

  prove every config: Configuration {
    if choice.is_consistent() and choice.is_covered(config) {
      is_covered(Part.choice(dimension, columns), config)
    }
  } by {
    if choice.fork.branch(config) is some(i) and config.options.get(dimension) is some(option) {
      at = chosen(rows[i], option)
      prove is_consistent(choice.bodies[i]) and is_covered(Part.choice(dimension, rows[i]), config)
      prove at == chosen(columns, option) and is_led_to(rows[i], at)
      prove is_full_column(choice, rows, at, columns[at].parts)
      prove are_covered(columns[at].parts, config)
    }
  }
}
