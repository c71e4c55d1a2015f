// The page's title, with the buttons for sound and help.
import icons { Icon }
import widgets/tooltips { Tooltips }
import ./music

pub view Masthead() {
  <header>
    <h1>"Catch It in " <span>"the Tuba"</span></h1>
    <button
      class="ghost icon"
      aria-label="Sound"
      aria-pressed={music.is_on}
      data-tip={if music.is_on { "Sound is on" } else { "Sound is off" }}
      on.click={music.toggle()}
    >
      <Icon name={if music.is_on { icons.volume_2 } else { icons.volume_x }}/>
    </button>
    <Tooltips/>
  </header>
}
