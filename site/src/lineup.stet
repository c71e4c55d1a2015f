// The chain of guides as an outline, in which a branch is easy to see whole.
import extra/tree_view { Item }
import ./chain { Chain, leader }
import ./parade
import ./roster { instrument_of, name_of }
import ./session

pub view Lineup() {
  // During a march, this keeps pace with the picture.
  live chain: Chain = match parade.stride {
    some(stride) => stride.before.chain
    none => session.game.band.chain
  }

  <Outline
    key={session.inning}
    chain={@chain}
    tuba={session.game.tuba}
    selected={session.selected}
    on.pick={session.select(value)}
  />
}

pub view Outline(chain: Chain, tuba: Size, selected: Size?, on.pick: Size) {
  // A musician who gains a follower has to be open too, so they all are.
  live everyone = List.filled_by(chain.guides.size, musician => "{musician}")

  live selected_id: Text? = selected.map(musician => "{musician}")

  // The arrow keys work from the field, so the focus goes there.
  fn pick(id: Str) {
    on.pick(id.to_int() else panic("an id is a musician"))
    Window.focus("field")
  }

  <section class="lineup">
    <h3>"Who follows whom"</h3>
    <tree_view.Tree
      items={[branch(chain, leader, tuba)]}
      label="Who follows whom"
      selected={@selected_id}
      open={@everyone}
      selects_branches={true}
      on.select={pick(value)}
    >
      view text(row) {
        <span class="uniform" data-plays={row.detail}>{row.label}</span> " {row.detail}"
      }
    </tree_view.Tree>
  </section>
}

fn branch(chain: Chain, head: Size, tuba: Size) -> Item {
  var children = List<Item>()
  for musician, guide in chain.guides {
    if guide == head { children.push(branch(chain, musician, tuba)) }
  }

  Item { id: "{head}", label: name_of(head), detail: instrument_of(head, tuba).title, children }
}
