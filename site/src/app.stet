import widgets/toasts
import ./book
import ./rules/boat
import ./views/deck_outline { DeckOutline }

view Page() {
  <main class="book">
    <div class="spread">
      <section class="page left" aria-label="Outline">
        <header>
          <hgroup>
            <h1>"Loading Book"</h1>
            <p>"M.V. {boat.name}, the {boat.departure} from {boat.home_port}"</p>
          </hgroup>
        </header>
        <DeckOutline/>
      </section>
      <section class="page right"></section>
    </div>
    <p class="news sr-only" role="status">{book.news}</p>
    <toasts.ToastList/>
  </main>
}
