// The outline on the left-hand page.
import browser
import extra/tree_view
import extra/tree_view/movable
import extra/viewers/trees
import widgets/toasts
import ../book
import ../bookmark
import ../rules/moves
import ../rules/outline
import ../rules/words
import ./line_menu { LineMenu, MenuButton }
import ./lines { OutlineLine }
import ./outline_keys

fn put_down(drop: movable.Move) {
  if moves.for_drop(book.plan, drop) is some(move) {
    book.make_move(move)
  } else {
    toasts.show("The lanes are painted on the deck. Only vehicles can be moved.")
  }
}

pub view DeckOutline() {
  live content = trees.from_items(outline.items(book.plan))
  live tree = tree_view.tree(
    @content,
    selected: bookmark.line,
    selects_branches: true,
    on.select: bookmark.choose_line(value),
  )
  live current = @tree.shown.nodes.get(@tree.shown.current)?.value.id

  // Going to a line with the arrows chooses it, with no need for Enter.
  task follow_the_keys {
    restart on @current

    if @current is some(id) { bookmark.choose_line(id) }
  }

  <p class="crossing remark">"Lengths left {words.crossing(bookmark.scene.crossing())}"</p>
  <div class="outline" on.mount={outline_keys.listen(element)}>
    <movable.Movable tree={@tree} label="Lanes and vehicles" on.move={put_down(value)}>
      view text(row) {
        if outline.line(book.plan, row.id) is some(line) { <OutlineLine line={line}/> }
      }
      view buttons(row) {
        if outline.line(book.plan, row.id) is some(:vehicle(booking)) {
          <MenuButton booking={booking}/>
        }
      }
    </movable.Movable>
  </div>
  <LineMenu/>
}
