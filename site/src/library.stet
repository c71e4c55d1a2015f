// My puzzles, in a dialog.
import fields { Fields }
import icons { Icon }
import extra/data_table
import widgets/dialog { Dialog }
import ./design { Design }
import ./share { ShareButton }
import ./shelf
import ./standing { Standing }
import ./umpire
import ./usher

data Row { id: Text, title: Text }
Row is Fields

pub view Library(on.close) {
  live rows = shelf.ids.map(id => Row { id, title: shelf.find(id)?.name() else "A damaged puzzle" })
  live columns = [
    data_table.column("title", "Title"),
    data_table.column("par", "Par and medal", sortable: false, has_data: false),
    data_table.actions_column("What to do", width: 230),
  ]
  live table =
    data_table.table(@rows, row => row.id, @columns, default_sort: "title", is_paged: false)

  <Dialog class="library" aria-label="My puzzles" on.close={on.close()}>
    <header>
      <h2 tabindex="-1" autofocus>"My puzzles"</h2>
      <button class="ghost icon" aria-label="Close" on.click={on.close()}>
        <Icon name={icons.x}/>
      </button>
    </header>
    if @rows.is_empty() {
      <p class="empty">"There's nothing here yet. Make a puzzle, and it's kept as you work."</p>
    } else {
      <data_table.Table table={@table} label="Puzzles">
        view cell(row, field) { <Cell row={row} field={field} on.leave={on.close()}/> }
      </data_table.Table>
    }
  </Dialog>
}

view Cell(row: Row, field: Str, on.leave) {
  live design: Design? = shelf.find(row.id)

  match field {
    "title" => <span class="title">{row.title}</span>
    "par" => if @design is some(design) {
      <span class="standing"><Standing layout={design.layout}/></span>
    }
    else => <div class="actions">
      if @design is some(design) {
        made = umpire.playable(row.id, design)
        <button
          class="small"
          aria-label="Play {row.title}"
          disabled={made is none}
          on.click={
            usher.play_puzzle(made else return)
            on.leave()
          }
        >
          "Play"
        </button>
        <button
          class="small"
          aria-label="Edit {row.title}"
          on.click={
            usher.edit_puzzle(row.id, design)
            on.leave()
          }
        >
          "Edit"
        </button>
        <ShareButton class="small" aria-label="Share {row.title}" made={made}>"Share"</ShareButton>
      }
      <button
        class="small"
        aria-label="Delete {row.title}"
        on.click={usher.delete_puzzle(row.id, row.title)}
      >
        "Delete"
      </button>
    </div>
  }
}
