import widgets/tabs
import widgets/toasts
import ./book
import ./rules/boat
import ./views/chapter_tabs { ChapterTabs }
import ./views/deck_outline { DeckOutline }
import ./views/facing_page { FacingPage }

view Page() {
  <main class="book">
    <ChapterTabs/>
    <tabs.Panel id="chapters" class="spread">
      <section class="page left" aria-label="Outline">
        <header class="page-head">
          <hgroup>
            <h1>"Loading Book"</h1>
            <p>"M.V. {boat.name}, the {boat.departure} from {boat.home_port}"</p>
          </hgroup>
        </header>
        <DeckOutline/>
      </section>
      <section class="page right" aria-label="Consequences"><FacingPage/></section>
    </tabs.Panel>
    <p class="news sr-only" role="status">{book.news}</p>
    <toasts.ToastList/>
  </main>
}
