// What the code has to know of the page's layout.

// Whether the book's two pages are one above the other. The styles decide that, so this width has
// to match the one in app.css and chapter_tabs.css.
pub fn is_narrow() -> Bool { Window.matches_media("(max-width: 66rem)") }
