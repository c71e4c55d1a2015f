// Who follows whom in the game that's being played.
import ./chain { Chain }
import ./outline { Outline }
import ./parade
import ./session

pub view Lineup() {
  // During a march, this keeps pace with the picture.
  live chain: Chain = match parade.stride {
    some(stride) => stride.before.chain
    none => session.game.band.chain
  }

  <Outline
    key={session.inning}
    chain={@chain}
    tuba={session.game.tuba}
    selected={session.selected}
    on.pick={session.select(value)}
  />
}
