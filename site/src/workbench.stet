// The editor's panels: the title, the tools, and the caption that says how to use them.
import icons { Icon }
import ./change { piece_at }
import ./design { Design }
import ./draft { Draft }
import ./editor_keys
import ./outline { Outline }
import ./roster { mention }
import ./share { ShareButton }
import ./standing { Standing }
import ./strip { Strip }
import ./tool { Tool }
import ./umpire
import ./usher
import ./workshop

pub view Heading(design: Design) {
  <section class="briefing">
    <input
      aria-label="Title"
      placeholder="Untitled"
      autocomplete="off"
      value="{design.title}"
      on.input={workshop.retitle(value)}
    />
    <p class="verdict" role="status"><Standing layout={design.layout}/></p>
  </section>
}

pub view Advice(draft: Draft) {
  layout = draft.design.layout

  <Strip>
    if workshop.remark is some(remark) {
      match remark {
        :objection(words) => {
          <strong>"Not allowed."</strong>
          " {words}"
        }
        :guides_changed(0) => "No guide changed."
        :guides_changed(count) => "{count.with_noun("guide", "guides")} changed."
      }
    } else if workshop.held is some(square) and piece_at(layout, square) is some(piece) {
      name: Text = match piece {
        :musician(musician) => mention(musician, layout.tuba)
        :fence => "the fence"
        :mascot => "the mascot"
        :ring => "the ring"
      }
      if workshop.tool == :guide { "Pick a guide for {name}." } else { "Pick a square for {name}." }
    } else {
      {workshop.tool.advice}
    }
    view button() {
      made = umpire.playable(draft.id, draft.design)
      <button
        class="primary"
        disabled={made is none}
        on.click={
          workshop.shelve_if_missing()
          usher.play_puzzle(made else return)
        }
      >
        "Play"
      </button>
    }
  </Strip>
}

pub view Toolbox(draft: Draft) {
  band = draft.design.layout.band

  <section>
    <div class="tools" role="group" aria-label="Tools">
      for tool in Tool.all {
        <button
          class="panel"
          aria-pressed={workshop.tool == tool}
          aria-keyshortcuts={tool.letter}
          on.click={workshop.choose(tool)}
        >
          <ToolIcon tool={tool}/>
          {tool.label}
        </button>
      }
    </div>
    <button
      class="panel"
      aria-keyshortcuts={editor_keys.follow_nearest_letter}
      on.click={workshop.follow_nearest()}
    >
      <Icon name={icons.waypoints}/>
      "Follow nearest"
    </button>
    <div class="buttons">
      <button class="panel" disabled={not draft.can_undo()} on.click={workshop.undo_change()}>
        <Icon name={icons.undo_2}/>
        "Undo"
      </button>
      <button
        class="panel"
        disabled={band.field.fences.is_empty() and band.field.mascots.is_empty()}
        on.click={workshop.apply(:clear_obstacles)}
      >
        <Icon name={icons.brush_cleaning}/>
        "Clear obstacles"
      </button>
      <ShareButton
        class="panel"
        made={umpire.playable(draft.id, draft.design)}
        on.click={workshop.shelve_if_missing()}
      >
        <Icon name={icons.share_2}/>
        "Share"
      </ShareButton>
      <button class="panel" on.click={workshop.close()}><Icon name={icons.check}/>"Done"</button>
    </div>
  </section>
  <Outline
    chain={band.chain}
    tuba={draft.design.layout.tuba}
    selected={none}
    on.pick={workshop.press(band.squares[value])}
  />
}

view ToolIcon(tool: Tool) {
  <Icon
    name={match tool {
      :move => icons.move
      :ring => icons.crosshair
      :guide => icons.spline
      :tuba => icons.megaphone
      :musician => icons.user_plus
      :fence => icons.fence
      :mascot => icons.bird
      :remove => icons.eraser
    }}
  />
}
