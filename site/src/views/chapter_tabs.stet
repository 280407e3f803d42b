// The index tabs along the top of the book, in the order of the morning.
import widgets/tabs
import ../book
import ../bookmark { Chapter }
import ../rules/boat { Island }
import ../rules/unloading
import ./roll_call

const chapters: List<Chapter> =
  [Chapter.loading, Chapter.boarding] + Island.all.map(it => Chapter.island(it, :arriving))

// An island has one tab, whether the boat is arriving or leaving.
live selected = match bookmark.chapter {
  :island(island, _) => Chapter.island(island, :arriving)
  else => bookmark.chapter
}

fn select(chapter: Chapter) {
  bookmark.turn_to(chapter)
  if chapter == :boarding { roll_call.bring_into_view() }
}

pub view ChapterTabs() {
  <nav>
    <tabs.Tabs
      id="chapters"
      aria-label="Port"
      items={chapters}
      selected={@selected}
      on.select={select(value)}
    >
      view label(chapter) {
        match chapter {
          :loading => <span class="index">{boat.home_port}</span>
          :boarding => <BoardingTab/>
          :island(island, _) => <IslandTab island={island}/>
        }
      }
    </tabs.Tabs>
  </nav>
}

// A tap on a tab that's already chosen doesn't select it again, so that's heard here.
view BoardingTab() {
  <span class="index" role="presentation" on.click={roll_call.bring_into_view()}>
    "Wave aboard"
  </span>
}

view IslandTab(island: Island) {
  stuck = unloading.arrival(book.plan, island).boxed_in.size

  <span class="index for-{island.name}">
    {island.title}
    if stuck > 0 {
      <span class="stuck">" {stuck}" <span class="why">" boxed in"</span></span>
    }
  </span>
}
