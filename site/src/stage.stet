// The picture of the stadium, with its layers in order.
import ./field { Field }
import ./obstacles { Obstacles }
import ./point { picture_height, picture_left, picture_top, picture_width }
import ./scenery { Scenery }

pub view Stage(field: Field) {
  <svg viewBox="{picture_left} {picture_top} {picture_width} {picture_height}">
    <Scenery is_cheering={false}/>
    <Obstacles field={field}/>
  </svg>
}
