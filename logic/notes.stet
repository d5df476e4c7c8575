// Explaining a "knows" takes a table of the truths of what's inside it, and then the same goes for
// each "knows" in there. To work those out afresh at every level would take the square of the
// depth, and to keep them all would take a table for each part. So notes keep some of them.
//
// A part is worked out at most `max_passes` times, and `spare_passes` says how many of those are
// left. A part's `depth` is how many levels of "knows" it has, and each would take one pass, so
// notes are only kept on a part whose depth is more than `spare_passes`. In a list they're only
// kept on the deepest part, unless no pass is spare.
//
// For example, say that K6 is "Ann knows K5", K5 is "Ann knows K4", and so on down to a fact, K0.
// 1. Explaining K6 takes the truths of K5. Working those out is the first pass, so 3 are spare.
// 2. K5 and K4 are deeper than 3, so that pass notes the truths inside them, which explain them.
// 3. K3, K2 and K1 have no notes, so each takes a pass. That makes four over K0.

import ./model { Model }
import ./state { State }
import ./statement { Statement }
import ./truth { are_truths_of }

pub const max_passes = 4

// What's kept about a statement. A `:not` has the notes of what it denies.
pub type Notes =
  | blank
  | inside(List<Bool>, Notes)  // The truths of what's said to be known, and the notes on that.
  | one_part(Size, Notes)      // The notes on just the part at this position in a list.
  | each_part(List<Notes>)

// The notes on one statement. `work_out` writes them from the inside out, and counts the depth as
// it goes. `explain` then uses them up from the outside in.
pub data Notebook { spare_passes: Size, notes: Notes = :blank, depth: Int = 0 }

// No statement is deep enough for this one to keep anything.
pub fn Notebook.unused() -> Notebook { Notebook { spare_passes: 1 << 56 } }

// Adds a level of "knows" around a statement that has these truths.
pub fn Notebook.add_level(edit self, inside: [Bool]) {
  @depth += 1
  if @depth > @spare_passes { @notes = :inside(copy inside, replace(edit @notes, :blank)) }
}

pub fn Notebook.start_list(edit self) {
  if @spare_passes == 0 { @notes = :each_part([]) }
}

// Adds the next part of a list, which was worked out with a notebook of its own.
pub fn Notebook.add_part(edit self, position: Size, take part: Notebook) {
  if edit @notes is :each_part(list) {
    list.push(take part.notes)
  } else if part.depth > max(@depth, @spare_passes) {
    @notes = :one_part(position, take part.notes)
  }

  @depth = max(@depth, part.depth)
}

// Removes the outer level of "knows", and returns the truths inside it, if those were kept.
pub fn Notebook.take_level(edit self) -> List<Bool>? {
  :inside(truths, deeper) = replace(edit @notes, :blank) else return none
  @notes = deeper
  truths
}

// Removes the notes on one part of a list, and returns them.
pub fn Notebook.take_part(edit self, at: Size) -> Notebook {
  notes: Notes = match edit @notes {
    :one_part(position, kept) if position == at => replace(edit kept, :blank)
    :each_part(list) if at < list.size => replace(edit list[at], :blank)
    else => :blank
  }

  Notebook { spare_passes: @spare_passes, notes }
}

// Whether all that the notes keep is right, and they keep everything if nothing is spare.
pub spec fn are_notes_on(
  model: Model,
  state: State,
  statement: Statement,
  notes: Notes,
  spare_passes: Int,
) -> Bool {
  if notes is :blank and spare_passes > 0 { return true }
  match statement {
    :fact(_) | :knows_value(_, _) => true
    :not(inner) => are_notes_on(model, state, inner, notes, spare_passes)
    :all(parts) | :any(parts) => match notes {
      :one_part(at, kept) => spare_passes > 0
        and at < parts.size
        and are_notes_on(model, state, parts[at], kept, spare_passes)
      :each_part(list) => list.size == parts.size
        and every at, part in parts { are_notes_on(model, state, part, list[at], spare_passes) }
      :blank | :inside(_, _) => false
    }
    :knows(_, inner) | :knows_whether(_, inner) | :common_knowledge(_, inner) => notes
        is :inside(truths, deeper)
      and are_truths_of(model, state, inner, truths)
      and are_notes_on(model, state, inner, deeper, spare_passes)
  }
}

// Whether it keeps nothing on a statement that the spare passes would be enough for.
pub spec fn Notebook.is_frugal(self) -> Bool {
  @depth >= 0 and (@notes is :blank or @depth > @spare_passes or @spare_passes == 0)
}
