// What a maker has done to their first sheet in the test kitchen.
import json { Json }
import ./attempt { is_reached }
import ./home_made { max_moves }
import ./layout { Layout }
import ./letters
import ./sheet { Move, Refusal, Sheet, allows, is_step }

pub type Trial {
  pub readonly layout: Layout,
  pub readonly sheet: Sheet,
  pub readonly moves: List<Move>,
}
  claim is_reached(@layout.sheet, @sheet, @moves) and @moves.size <= 5

pub fn Trial.new(layout: Layout) -> Trial {
  claim result.layout == layout and result.moves.is_empty()

  Trial { layout, sheet: layout.sheet, moves: [] }
}

pub fn Trial.is_out_of_moves(self) -> Bool { @moves.size >= max_moves }

pub fn Trial.after(self, move: Move) -> Trial {
  claim succeeds == (@moves.size < 5 and allows(@sheet, move))
  claim (fails :out_of_moves) == (@moves.size == 5)
  claim if succeeds {
    result.layout == @layout
      and is_step(@sheet, move, result.sheet)
      and result.moves == @moves + [move]
  }

  if @is_out_of_moves() { fail Refusal.out_of_moves }
  Trial { layout: @layout, sheet: @sheet.after(move), moves: @moves + [move] }
}

// The kitchen's work, as it's saved. The moves are played again by the rules, as a draft's are.
pub data Notes { sheet: Text = "", moves: List<Move> = [], row: Size = 0, name: Text = "" }
pub Notes is Json

pub fn Notes.layout(self) -> Layout { letters.read_layout(@sheet) else Layout.plain() }

pub fn Notes.keep(edit self, trial: Trial) {
  @sheet = letters.write_layout(trial.layout)
  @moves = trial.moves
}
