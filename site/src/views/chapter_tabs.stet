// The index tabs along the top of the book, in the order of the morning.
import widgets/tabs
import ../book
import ../bookmark { Chapter }
import ../rules/boat { Island }
import ../rules/unloading

const chapters: List<Chapter> =
  [Chapter.loading, Chapter.boarding] + Island.all.map(it => Chapter.port(it))

pub view ChapterTabs() {
  <nav>
    <tabs.Tabs
      id="chapters"
      aria-label="Port"
      items={chapters}
      selected={bookmark.chapter}
      on.select={bookmark.turn_to(value)}
    >
      view label(chapter) {
        match chapter {
          :loading => <span class="index">{boat.home_port}</span>
          :boarding => <span class="index">"Wave aboard"</span>
          :port(island) => <IslandTab island={island}/>
        }
      }
    </tabs.Tabs>
  </nav>
}

view IslandTab(island: Island) {
  stuck = unloading.arrival(book.plan, island).boxed_in.size

  <span class="index for-{island.name}">
    {island.title}
    if stuck > 0 {
      <span class="stuck">" {stuck}" <span class="why">" boxed in"</span></span>
    }
  </span>
}
