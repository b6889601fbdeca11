// The kitchen's work, as it's saved. The moves are played again by the rules, as a draft's are.
import json { Json }
import ./layout { Layout }
import ./letters
import ./sheet { Move }
import ./trial { Trial }

pub data KitchenWork { sheet: Text = "", moves: List<Move> = [], row: Size = 0, name: Text = "" }
pub KitchenWork is Json

pub fn KitchenWork.layout(self) -> Layout { letters.read_layout(@sheet) else Layout.plain() }

pub fn KitchenWork.is_of(self, trial: Trial) -> Bool {
  @layout() == trial.layout() and @moves == trial.moves
}

pub fn KitchenWork.keep(edit self, trial: Trial) {
  @sheet = letters.write_layout(trial.layout())
  @moves = trial.moves
}
