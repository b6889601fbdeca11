// What a maker has done to their first sheet in the test kitchen.
import ./home_made { Puzzle, TypedName }
import ./job { Job, counts_from_the_start, is_reached }
import ./judging { matches }
import ./layers { merged }
import ./layout { Layout }
import ./sheet { Move, Sheet, allows, have_one_shape, is_covered, is_step }
import ./solver { can_fill, has_order }

part proofs/trial

pub type Trial = Job where it.purpose is :trial(_)

pub fn Trial.layout(self) -> read Layout {
  claim never panics
  claim @purpose == :trial(result)

  :trial(layout) = @purpose else panic("a Trial is of a layout")
  layout
}

pub type Objection = already_there | name_too_long

pub fn Trial.puzzle(self, row: Int) -> Puzzle {
  require 0 <= row < @sheet.depth()
  claim (fails :already_there) == has_order(@layout().sheet, @sheet.rows[row])
  claim if succeeds {
    result.layout == @layout() and matches(@sheet.rows[row], result.slice)
  }

  // So the search can't fail to find a par, and that's never more than the maker's moves.
  claim if succeeds {
    can_fill(@layout().sheet, result.slice, @moves.size)
      and not has_order(@layout().sheet, result.slice)
  }

  slice = @sheet.rows[row].map(stack => merged(stack))
  prove matches(@sheet.rows[row], slice)
  proof counts_from_the_start(@layout().sheet, @sheet, slice, @moves, 0)
  if solver.is_solved(@layout().sheet, slice) { fail Objection.already_there }
  Puzzle { layout: @layout(), slice }
}

// What a maker hands in. It has no par yet, and a blank name is still blank.
pub data Proposal { puzzle: Puzzle, name: TypedName }

pub fn Trial.propose(self, row: Int, typed_name: Str) -> Proposal {
  require 0 <= row < @sheet.depth()
  claim (fails :already_there) == has_order(@layout().sheet, @sheet.rows[row])
  claim if succeeds { result.puzzle == @puzzle(row) }

  puzzle = @puzzle(row)
  Proposal { puzzle, name: home_made.read_name(typed_name) else fail Objection.name_too_long }
}
