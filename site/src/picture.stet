// The frame of the stadium's picture, which takes the keyboard's focus in a game and in the editor.
import ./point { picture_height, picture_left, picture_top, picture_width }

pub view Picture(children: view(), ...div) {
  <div id="field" role="group" tabindex="0" ...>
    <svg viewBox="{picture_left} {picture_top} {picture_width} {picture_height}">children()</svg>
  </div>
}
