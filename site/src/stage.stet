// The picture of the stadium, with its layers in order.
import ./formation { Formation }
import ./game { Game }
import ./obstacles { Obstacles }
import ./point { picture_height, picture_left, picture_top, picture_width }
import ./pose
import ./scenery { Scenery }

pub view Stage(game: Game) {
  <svg viewBox="{picture_left} {picture_top} {picture_width} {picture_height}">
    <Scenery is_cheering={false}/>
    <Obstacles field={game.band.field}/>
    <Formation poses={pose.standing(game.band)} tuba={game.tuba}/>
  </svg>
}
