// The outline on the left-hand page.
import extra/tree_view
import extra/tree_view/movable
import extra/viewers/trees
import widgets/toasts
import ../book
import ../rules/moves
import ../rules/outline
import ./lines { OutlineLine }

fn put_down(drop: movable.Move) {
  if moves.for_drop(book.plan, drop) is some(move) {
    book.make_move(move)
  } else {
    toasts.show("The lanes are painted on the deck. Only vehicles can be moved.")
  }
}

pub view DeckOutline() {
  live content = trees.from_items(outline.items(book.plan))
  live tree = tree_view.tree(@content, selects_branches: true)

  <div class="outline">
    <movable.Movable tree={@tree} label="Lanes and vehicles" on.move={put_down(value)}>
      view text(row) {
        if outline.line(book.plan, row.id) is some(line) { <OutlineLine line={line}/> }
      }
    </movable.Movable>
  </div>
}
