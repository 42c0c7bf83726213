import ./levels { read_route }
import ./samples { four_moves, numbered, slow_route, with_par }

test "at 50 pots a new one is refused, but a draft can be edited, and a par can be received" {
  var shelf = empty
  for number in 0..50 {
    is_hung = shelf.hang(numbered(number))
    expect is_hung
  }

  full = copy shelf
  answers = [shelf.hang(numbered(50)), shelf.receive(with_par(numbered(50), four_moves))]
  expect answers == [false, false] and shelf == full
  later = [
    shelf.hang(numbered(0)),
    shelf.hang(numbered(50), edited: numbered(1).setup),
    shelf.receive(with_par(numbered(2), four_moves)),
  ]

  expect later == [true, true, true] and shelf.pots.size == 50
  expect shelf.pots[..3].map(pot => (pot.design.title, pot.route.size))
    == [("Pot 0", 0), ("Pot 50", 0), ("Pot 2", 4)]
}

// With so few pots and lengths of route, actions often meet.
type Which = Int where 0 <= it <= 2
type Length = Int where 2 <= it <= 5

type Action =
  | hang(Which, title: Which)
  | edit_draft(Which, into: Which)
  | receive(Which, Length)
  | finish(Which, Length)
  | start_climbing(Which)
  | delete(Which)

// A row of "Your pots", as the ticket describes it.
data Row {
  which: Int,
  title: Text,
  moves: Int = 0,
  par: Int? = none,
  best: Int? = none,
  stars: Int = 0,
}

fn act_on_rows(edit rows: List<Row>, action: Action) {
  match action {
    :hang(which, title) => if rows.all(row => row.which != which) {
      rows.push(Row { which, title: "Title {title}" })
    }
    :edit_draft(which, into) => {
      at = rows.find_where(row => row.which == which and row.par is none)
      if rows.any(row => row.which == into) and (at is none or into != which) { return }
      edited = Row { which: into, title: "Pot {into}" }
      if at is some(i) { rows[i] = edited } else { rows.push(edited) }
    }
    :receive(which, length) => {
      if rows.all(row => row.which != which) { rows.push(Row { which, title: "Pot {which}" }) }
      for edit row in rows {
        if row.which == which { row.par = min(2 * length, row.par else 99) }
      }
    }
    :finish(which, length) => for edit row in rows {
      if row.which != which { continue }
      (moves, par) = (2 * length, min(2 * length, row.par else 99))
      stars = if moves == par { 3 } else if F64(moves) <= 1.5 * F64(par) { 2 } else { 1 }
      row = Row {
        ..row,
        moves,
        par,
        best: min(moves, row.best else 99),
        stars: max(stars, row.stars),
      }
    }
    :start_climbing(which) => for edit row in rows {
      if row.which == which { row.moves = 1 }
    }
    :delete(which) => rows.retain(row => row.which != which)
  }
}

fn play_again(edit shelf: Shelf, which: Int, route: Str) {
  setup = numbered(which).setup
  seen = shelf.get(setup).map(pot => copy pot.steps) else []
  _ = shelf.rewind(setup, seen, 0)
  for step in read_route(route) { shelf.add_step(setup, step) }
}

fn act_on_shelf(edit shelf: Shelf, action: Action) {
  match action {
    :hang(which, title) => _ = shelf.hang(Design { ..numbered(which), title: "Title {title}" })
    :edit_draft(which, into) => _ = shelf.hang(numbered(into), edited: numbered(which).setup)
    :receive(which, length) => _ = shelf.receive(with_par(numbered(which), slow_route(2 * length)))
    :finish(which, length) => play_again(edit shelf, which, slow_route(2 * length))
    :start_climbing(which) => play_again(edit shelf, which, "raju ↗")
    :delete(which) => shelf.delete(numbered(which).setup)
  }
}

fn row_of(pot: Pot) -> Row {
  Row {
    which: pot.design.setup.places.size - 5,
    title: pot.level().title,
    moves: pot.attempt().route.size,
    par: if pot.is_draft() { none } else { pot.level().par() },
    best: pot.best,
    stars: pot.stars,
  }
}

test "the shelf agrees with a plain list, through a save at each turn" (actions: List<Action>) {
  var shelf = empty, rows = List<Row>()
  for action in actions {
    act_on_shelf(edit shelf, action)
    act_on_rows(edit rows, action)
    expect json.decode_saved<Shelf>(json.encode(shelf)) == shelf
    expect shelf.pots.map(row_of) == rows
  }
}
