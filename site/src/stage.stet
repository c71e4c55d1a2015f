// The picture of a game, with its layers in order.
import ./ball { Ball, Flight, fallen }
import ./controls { Controls }
import ./fanfare { Banner, Confetti }
import ./formation { Formation }
import ./mark { Mark }
import ./obstacles { Obstacles }
import ./parade
import ./picture { Picture }
import ./plan { Branch, Ghosts, Trails }
import ./point { middle_of }
import ./pose
import ./scenery { Scenery }
import ./session

pub view Stage() {
  live poses = match parade.stride {
    some(stride) => stride.poses()
    none => pose.standing(session.game.band)
  }

  game = session.game

  <Picture aria-label="The field" on.keydown.enter.prevent={session.confirm()}>
    <Scenery is_cheering={session.outcome == :caught}/>
    <Mark square={game.mark} fallen={fallen(game)}/>
    if session.outcome == :in_play { <Flight game={game}/> }
    if session.selected is some(head) { <Branch band={game.band} head={head}/> }
    if session.preview is some(forecast) { <Trails forecast={forecast}/> }
    <Obstacles field={game.band.field}/>
    <Formation poses={@poses} tuba={game.tuba} preview={session.preview}/>
    <Ball key={session.inning} game={game} outcome={session.outcome}/>
    match session.outcome {
      :caught => {
        <Confetti from={middle_of(game.mark).plus(10.0, -50.0)}/>
        <Banner words="OOM-PAH!"/>
      }
      :dropped => <Banner words="THUD."/>
      :in_play => {}
    }
    if not parade.is_marching { <Controls/> }
    if session.preview is some(forecast) { <Ghosts forecast={forecast} tuba={game.tuba}/> }
  </Picture>
}
