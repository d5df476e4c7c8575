import ./partition { Partition }
import ./truth { work_out }

// Ann knows that Ann knows, and so on, that it's raining.
fn known(depth: Int) -> Statement {
  var nested: Statement = :fact("rain")
  for _ in 0..depth { nested = :knows("Ann", nested) }

  nested
}

// Works the statement out, and counts the tables that are kept.
fn tables_kept(statement: Statement, spare_passes: Size) -> Int {
  var model = Model.new(2), notebook = Notebook { spare_passes }
  model.add_agent("Ann", Partition.of([0, 0]))
  model.add_fact("rain", [true, false])
  _ = work_out(model, State.new(2), statement, edit notebook)
  tables_in(notebook.notes)
}

fn tables_in(notes: Notes) -> Int {
  match notes {
    :blank => 0
    :inside(_, deeper) => 1 + tables_in(deeper)
    :one_part(_, kept) => tables_in(kept)
    :each_part(list) => list.sum(tables_in)
  }
}

test "only the levels that are deeper than the spare passes keep a table" {
  expect tables_kept(known(5), spare_passes: 3) == 2
  expect tables_kept(known(3), spare_passes: 3) == 0
  expect tables_kept(known(3), spare_passes: 0) == 3
}

test "a list keeps tables for just its deepest part, unless no pass is spare" {
  list: Statement = :all([known(4), known(6), known(5)])
  expect tables_kept(list, spare_passes: 3) == 6 - 3
  expect tables_kept(list, spare_passes: 0) == 4 + 6 + 5
}
