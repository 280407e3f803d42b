// The outline on the left-hand page.
import extra/tree_view
import extra/viewers/trees
import ../book
import ../rules/outline
import ./lines { OutlineLine }

pub view DeckOutline() {
  live content = trees.from_items(outline.items(book.plan))
  live tree = tree_view.tree(@content)

  <div class="outline">
    <tree_view.Rows tree={@tree} label="Lanes and vehicles">
      view row(row) {
        <tree_view.TreeRow tree={@tree} row={row}>
          if outline.line(book.plan, row.id) is some(line) { <OutlineLine line={line}/> }
        </tree_view.TreeRow>
      }
    </tree_view.Rows>
  </div>
}
