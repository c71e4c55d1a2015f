// The rules, in a dialog.
import widgets/dialog { Dialog }
import widgets/shortcuts { KeyCaps }
import ./editor_keys
import ./keys

pub view Help(on.close) {
  <Dialog aria-label="How to play" on.close={on.close()}>
    <div class="help">
      <h2 tabindex="-1" autofocus>"How to play"</h2>
      <p>
        "A home run is dropping toward the band, and the tuba player refuses to break formation. "
        "End a command with him on the gold ring before your commands run out."
      </p>
      <Rules/>
      <h3>"Keys"</h3>
      <p class="muted">
        "A number picks a musician, the arrows aim, and " <KeyCaps keys="enter"/> " marches."
      </p>
      <shortcuts.Sheet commands={keys.general}/>
      <h3>"Making a puzzle"</h3>
      <p class="muted">
        "Pick a tool, and then a square. On a keyboard, the arrows move the cursor, a number takes "
        "it to a musician, and " <KeyCaps keys="enter"/> " uses the tool."
      </p>
      <p class="muted">
        "Follow nearest has everyone but the leader adopt the nearest guide in sight, as if she "
        "were blocked. They choose in uniform order, and one Undo takes it all back."
      </p>
      <shortcuts.Sheet commands={editor_keys.general}/>
      <button class="primary" on.click={on.close()}>"Play ball"</button>
    </div>
  </Dialog>
}

view Rules() {
  <ol>
    <li>
      <strong>"Everyone keeps her place beside her guide."</strong>
      " Her arrow points at that guide. Only No. 1, the leader, has none."
    </li>
    <li>
      <strong>"A command marches one musician in a straight line,"</strong>
      " and her followers come along. Drag her, or pick her and then a dot. On a touch screen, "
      "tap the dot twice."
    </li>
    <li>
      <strong>"The wall, fences, mascots and bandmates block the way."</strong>
      " Whoever is blocked stops, and so do her followers. A pink diamond blocks her on purpose."
    </li>
    <li>
      <strong>"A blocked musician adopts the nearest guide in sight,"</strong>
      " who may be the one she had. She can't see through a mascot, and won't follow one of her "
      "own followers. A tie goes to the lower number."
    </li>
    <li>
      <strong>"Par is the fewest commands that can do it."</strong>
      " You get one to spare, but a catch at par earns a star."
    </li>
  </ol>
}
