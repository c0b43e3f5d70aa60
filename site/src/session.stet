// The game that's being played in this browser.
import storage
import ./game { Move }
import ./save { Save }

live saved = storage.slot("game", Save {})

pub live year = @saved.value.year
pub live game = @saved.value.replay()

pub fn play(move: Move) {
  var trial = copy @game
  if trial.play(move) { @saved.change(it => it.moves.push(move)) }
}
