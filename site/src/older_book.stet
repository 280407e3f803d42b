// Takes over the ticks that an older version of the page saved, once, as the book opens.
import storage
import ./book
import ./rules/old_ticks { OldTick }

live saved = storage.slot("ticks", List<OldTick>())

task adopt_ticks {
  if @saved.value.is_empty() { return }

  // A lost plan may have had the sample's ids.
  if not book.is_unreadable { book.adopt_old_ticks(@saved.value) }
  await until not book.is_unsaved
  forget_ticks()
}

fn forget_ticks() { @saved.set([]) }
