// The page's title, with the buttons for sound and help.
import icons { Icon }
import widgets/tooltips { Tooltips }
import ./help { Help }
import ./music

pub view Masthead() {
  var shows_help = false

  <header>
    <h1>"Catch It in " <span>"the Tuba"</span></h1>
    <button
      class="ghost icon"
      aria-label="Sound"
      aria-pressed={music.is_on}
      data-tip={if music.is_on { "Sound is on" } else { "Sound is off" }}
      on.click={music.toggle()}
    >
      <Icon name={if music.is_on { icons.volume_2 } else { icons.volume_x }}/>
    </button>
    <button
      class="ghost icon"
      aria-label="How to play"
      data-tip="How to play"
      on.click={@shows_help = true}
    >
      <Icon name={icons.circle_question_mark}/>
    </button>
    <Tooltips/>
    if @shows_help { <Help on.close={@shows_help = false}/> }
  </header>
}
