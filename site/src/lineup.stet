// The chain of guides as an outline, in which a branch is easy to see whole.
import extra/tree_view { Item }
import ./chain { Chain, leader }
import ./parade
import ./roster { instrument_of, name_of }
import ./session

pub view Lineup() {
  // During a march, this keeps pace with the picture.
  live chain: Chain = match parade.stride {
    some(stride) => stride.before.chain
    none => session.game.band.chain
  }

  // A musician who gains a follower has to be open too, so they all are.
  live everyone = List.filled_by(@chain.guides.size, musician => "{musician}")

  live selected: Text? = session.selected.map(musician => "{musician}")

  <section class="lineup">
    <h3>"Who follows whom"</h3>
    <tree_view.Tree
      key={session.inning}
      items={[branch(@chain, leader, session.game.tuba)]}
      label="Who follows whom"
      selected={@selected}
      open={@everyone}
      selects_branches={true}
      on.select={pick(value)}
    >
      view text(row) {
        <span class="uniform" data-plays={row.detail}>{row.label}</span> " {row.detail}"
      }
    </tree_view.Tree>
  </section>
}

fn branch(chain: Chain, head: Size, tuba: Size) -> Item {
  var children = List<Item>()
  for musician, guide in chain.guides {
    if guide == head { children.push(branch(chain, musician, tuba)) }
  }

  Item { id: "{head}", label: name_of(head), detail: instrument_of(head, tuba).title, children }
}

// The arrow keys aim from the field, so the focus goes there.
fn pick(id: Str) {
  session.select(id.to_int() else panic("an id is a musician"))
  Window.focus("field")
}
