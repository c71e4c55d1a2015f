// A made puzzle's par, and the medal that it has won.
import ./commentary { no_worker_words }
import ./layout { Layout }
import ./scores
import ./umpire

pub view Standing(layout: Layout) {
  <Par layout={layout}/>
  <Award layout={layout}/>
}

// The search stops if the layout changes, or this is no longer drawn.
view Par(layout: Layout) {
  live chart = layout.chart()

  task search {
    restart on @chart

    _ = await umpire.judge(layout)
  }

  <span class="par">
    match umpire.verdict_on(layout) {
      some(verdict) => if verdict.par() is some(par) {
        "Par {par}"
      } else {
        "No catch in four commands or fewer"
      }
      none => if search.running { "Thinking…" } else { "{no_worker_words}" }
    }
  </span>
}

view Award(layout: Layout) {
  medal = scores.made_card.medal(umpire.verdict_on(layout) else return)

  if medal != :unplayed {
    <span class="award medal-{medal.name}" role="img" aria-label={medal.words}>{medal.mark}</span>
  }
}
