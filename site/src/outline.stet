// The chain of guides as an outline, in which a branch is easy to see whole.
import extra/tree_view { Item, Row }
import extra/viewers/trees
import ./chain { Chain, leader }
import ./focus
import ./roster { instrument_of, name_of }

pub view Outline(chain: Chain, tuba: Size, selected: Size?, on.pick: Size) {
  // A musician who gains a follower has to be open too, so they all are unless they've been folded.
  var folded = List<Size>()
  live everyone: List<Size> = List.filled_by(chain.guides.size, musician => musician)
  live open = @everyone.filter(head => not @folded.has(head)).map(head => "{head}")
  live content = trees.from_items([branch(chain, leader, tuba)])

  // A tree that knows who is selected scrolls the page to her row, so only the rows are told.
  live tree = tree_view.tree(
    @content,
    open: @open,
    selects_branches: true,
    on.select: pick(value),
    on.open: @folded =
      @everyone.filter(head => chain.follower_count(head) > 0 and not value.has("{head}")),
  )

  task unfold_her_guides {
    restart on selected

    musician = selected else return
    @folded.retain(head => head == musician or not chain.is_in_branch(musician, head))
  }

  // The arrow keys work from the field, so the focus goes there.
  fn pick(id: Str) {
    on.pick(id.to_int() else panic("an id is a musician"))
    focus.to_field()
  }

  <section class="lineup">
    <h3>"Who follows whom"</h3>
    <tree_view.Rows tree={@tree} label="Who follows whom">
      view row(row) {
        <tree_view.TreeRow
          tree={@tree}
          row={Row { ..row, is_selected: row.id.to_int() == selected }}
        >
          <span class="uniform" data-plays={row.detail}>{row.label}</span> " {row.detail}"
        </tree_view.TreeRow>
      }
    </tree_view.Rows>
  </section>
}

fn branch(chain: Chain, head: Size, tuba: Size) -> Item {
  var children = List<Item>()
  for musician, guide in chain.guides {
    if guide == head { children.push(branch(chain, musician, tuba)) }
  }

  Item { id: "{head}", label: name_of(head), detail: instrument_of(head, tuba).title, children }
}
