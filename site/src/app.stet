import widgets/shortcuts { Command }
import widgets/tabs
import widgets/toasts
import widgets/tooltips
import ./book
import ./bookmark
import ./news
import ./older_book  // Its task starts with the page.
import ./rules/boat
import ./rules/plans { Plan }
import ./views/booking_slip { BookingSlip }
import ./views/chapter_tabs { ChapterTabs }
import ./views/deck_outline { DeckOutline }
import ./views/facing_page { FacingPage }
import ./views/live_region { LiveRegion }
import ./views/toolbar { Toolbar }
import ./voice { BrowserVoice, Voice }

with Voice = BrowserVoice {}

// Only Undo and Redo may bring back ids that have been used.
claim never uses Plan.restore except [book.step_back, book.step_forward]
claim never uses Plan.restore_with_ticks except [book.step_back, book.step_forward]

// Nothing is saved but by way of rules/changes, whose claims keep a waved vehicle where it stands.
claim never uses Storage.set except [book.save, book.retrace, older_book.forget_ticks]

type Shortcut = undo | redo

const commands = [
  Command { id: Shortcut.undo, label: "Undo", keys: "mod+z" },
  Command { id: Shortcut.redo, label: "Redo", keys: "mod+shift+z" },
  Command { id: Shortcut.redo, label: "Redo", keys: "mod+y" },
]

var listener = shortcuts.Listener()

fn press(key: KeyEvent) {
  match (@listener.press(key, commands) else return) {
    :undo => book.step_back()
    :redo => book.step_forward()
  }
}

view Page() {
  <main class="book" on.keydown={press(event)}>
    <ChapterTabs/>
    <tabs.Panel id="chapters" class="spread">
      <section class="page left" aria-label="Outline">
        <header class="page-head">
          <hgroup>
            <h1>"Loading Book"</h1>
            <p>"M.V. {boat.name}, the {boat.departure} from {boat.home_port}"</p>
          </hgroup>
          <Toolbar/>
        </header>
        <DeckOutline/>
      </section>
      <section
        class="page right"
        class.is-first={bookmark.chapter == :boarding}
        aria-label="Consequences"
      >
        <FacingPage/>
      </section>
    </tabs.Panel>
    <p class="news sr-only"><LiveRegion turn={news.count}>{news.latest}</LiveRegion></p>
    <BookingSlip/>
    <toasts.ToastList/>
    <tooltips.Tooltips/>
  </main>
}
