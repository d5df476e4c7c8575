// Explaining a "knows" takes the truths of what's inside it, and then the same goes for each
// "knows" in there. To work those out afresh at every level would take the square of the depth, and
// to keep them all would take a table for each part. So notes keep some of them.
//
// `spare` is how many more times a part may be worked out. While that allows, notes leave out
// whatever is shallow, and all but the deepest part of a list.

import ./meaning { holds }
import ./model { Model }
import ./state { State }
import ./statement { Statement }
import ./truth { are_truths_of, truths_around, truths_of }

// What's kept about a statement. A `:not` has the notes of what it denies.
pub type Notes =
  | blank
  | inside(List<Bool>, Notes)  // The truths of what's said to be known, and the notes on that.
  | one_part(Size, Notes)      // The notes on just the part at this position in a list.
  | each_part(List<Notes>)

const blank: Notes = :blank

pub fn Notes.on_part(self, at: Size) -> read Notes {
  match self {
    :one_part(position, notes) if position == at => notes
    :each_part(list) if at < list.size => list[at]
    else => blank
  }
}

// `depth` counts the levels of knowledge that have a statement inside them.
pub data Worked { truths: List<Bool> = [], notes: Notes = :blank, depth: Int = 0 }

// Like `truths_of`, but takes notes on the way. Returning them would take much more stack.
pub fn Worked.work_out(edit self, model: Model, state: State, statement: Statement, spare: Size) {
  proved require state.fits(model) and model.defines(statement)
  proved require @notes is :blank and @depth == 0

  claim are_truths_of(model, state, statement, @truths)
  claim are_notes_on(model, state, statement, @notes, spare) and @depth >= 0

  match statement {
    :fact(_) | :knows_value(_, _) => @truths = truths_of(model, state, statement)
    :not(inner) => {
      @work_out(model, state, inner, spare)
      @truths = @truths.map(is_true => not is_true)
    }
    :all(parts) | :any(parts) => {
      needs_all = statement is :all(_)
      @truths = List.filled(state.versions.size, needs_all)
      if spare == 0 { @notes = :each_part([]) }
      for position, part in parts {
        invariant @truths.size == state.versions.size and @depth >= 0
        invariant every at, version in state.versions {
          @truths[at]
            == if needs_all {
              every done in 0..position { holds(model, state, parts[done], version) }
            } else {
              any done in 0..position { holds(model, state, parts[done], version) }
            }
        }

        invariant match @notes {
          :blank => spare > 0
          :one_part(at, kept) =>
            spare > 0 and at < position and are_notes_on(model, state, parts[at], kept, spare)
          :each_part(list) => list.size == position
            and every at, kept in list { are_notes_on(model, state, parts[at], kept, spare) }
          :inside(_, _) => false
        }

        var next = Worked {}
        next.work_out(model, state, part, spare)
        @add_part(position, next, needs_all, spare)
      }
    }
    :knows(_, inner) | :knows_whether(_, inner) | :common_knowledge(_, inner) => {
      @work_out(model, state, inner, spare)
      @add_level(model, state, statement, spare)
    }
  }
}

fn Worked.add_level(edit self, model: Model, state: State, statement: Statement, spare: Size) {
  proved require state.fits(model) and model.defines(statement)
  proved require statement is :knows(_, inner)
      | :knows_whether(_, inner)
      | :common_knowledge(_, inner)
    and are_truths_of(model, state, inner, @truths)

  @depth += 1
  @notes = if @depth > spare { :inside(@truths, replace(edit @notes, :blank)) } else { :blank }
  @truths = truths_around(model, state, statement, replace(edit @truths, []))
}

fn Worked.add_part(edit self, position: Size, take part: Worked, needs_all: Bool, spare: Size) {
  proved require part.truths.size == @truths.size

  @truths = if needs_all {
    List.filled_by(@truths.size, at => @truths[at] & part.truths[at])
  } else {
    List.filled_by(@truths.size, at => @truths[at] | part.truths[at])
  }

  if edit @notes is :each_part(list) {
    list.push(take part.notes)
  } else if part.depth > max(@depth, spare) {
    @notes = :one_part(position, take part.notes)
  }

  @depth = max(@depth, part.depth)
}

// Whether all that the notes keep is right, and they keep everything if nothing is spare.
pub spec fn are_notes_on(
  model: Model,
  state: State,
  statement: Statement,
  notes: Notes,
  spare: Int,
) -> Bool {
  if notes is :blank and spare > 0 { return true }
  match statement {
    :fact(_) | :knows_value(_, _) => true
    :not(inner) => are_notes_on(model, state, inner, notes, spare)
    :all(parts) | :any(parts) => match notes {
      :one_part(at, kept) =>
        spare > 0 and at < parts.size and are_notes_on(model, state, parts[at], kept, spare)
      :each_part(list) => list.size == parts.size
        and every at, part in parts { are_notes_on(model, state, part, list[at], spare) }
      :blank | :inside(_, _) => false
    }
    :knows(_, inner) | :knows_whether(_, inner) | :common_knowledge(_, inner) => notes
        is :inside(truths, deeper)
      and are_truths_of(model, state, inner, truths)
      and are_notes_on(model, state, inner, deeper, spare)
  }
}
