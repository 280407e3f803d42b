# Reviews

## 2027-01-08, after "Swap two vehicles"

**No bug found.** The built page was tried in Chromium, with mouse, key and touch events:

- Some 4,500 random steps on loads of 6 to 14 vehicles, with trailers and joiners: swaps, keys, drags
  in the outline and on the drawing, ticks, Undo, Redo and every tab. After each, the outline, lengths
  left, notes on deck, fading, stamp, drawing and boarding order matched a model written for this
  review. The skipper's 333 answers among them were as good as trying every arrangement.
- A lane filled exactly, a load of exactly 2.1 m, every size from 0.1 to 99.9 m saved and read back,
  odd numbers on the slip in English and German, and names with markup, emoji or 40,000 characters.
- Folded lanes, a double click, keys during a drag or a slip, a swap's menu on a phone, the copied
  order, a browser with no voice, and a four-page print.
- A second tab while the first was frozen or had been left by a link, full storage, a save cut short,
  and nine saves that each break a rule.
- 999 bookings, and the skipper on up to 200. Her slowest was 1.5 s, for 70 vehicles under 2 m long.

### For the owner to decide

These aren't bugs, and README.md allows for most of them. Each was seen, and could hurt the mate.

1. **Should correcting a vehicle's kind change its booked size?** Amend the sample's school bus to a
   van, and save. Its 5.8 by 2.6 m happen to be the usual minibus, so they become 5.0 by 2.0 m, and it's
   then let under the 2.1 m side deck. The slip shows the new figures, but doesn't point them out.
2. **Should "Strike out" and "Rub out the ticks" be recoverable after a reload?** Neither asks first,
   and a reload ends the chance to undo, so the booking or the ticks are gone.
3. **Should a tab with an older version be stopped from saving?** Leave one open from before there
   were joiners. In a new tab, book the doctor from Arnsay to Calfholm and press 1. The old tab says
   that it shows the sample, but shows the last plan that it could read. Move the vet there, and in the
   new tab the doctor has lost her lane and boards at Kirkhaven, with no notice. Today's version gives
   the same untrue notice if the saved plan is spoiled while it's open.
4. **Should Undo wait for a save that its tab hasn't yet heard of?** It erases that save's new booking,
   with no notice. This had to be staged, and didn't happen with two real tabs.
5. **Should the swap list tell two of one name apart?** Two called "the visitor" in the port lane, for
   different islands, are both "The visitor, Port lane".
6. **Should a slip take "4.50"?** It's refused, as are "4.5 m" and "4.25", and the field only says "This
   isn't valid." No size was misread.
7. **Should the facing page follow "Leaving"?** Leaving Arnsay in the sample, the margin says that the
   nurse went ashore, while the report still has her boxed in behind the feed truck.

README.md's open question also stands: the feed truck can't be swapped with a joiner from the quay.

## 2027-01-08, a second look

**One small bug found.** The released page was tried in Chromium, where the last review hadn't looked:

- The skipper on 682 loads of 15 to 21 bookings, most with joiners and some partly waved aboard. Each
  answer matched a full search in whom she took, how many were boxed in and how many changed lanes.
- What screen readers are given when a step is repeated, read from the page's live regions.
- A vehicle and its trailer dropped at every 7 px down the outline, and dropped outside it. A second
  finger, the right button, and another tab's tick or "Strike out" in the middle of a drag.
- Windows from 320 px wide, a phone on its side, dark mode, forced colors, and slips in seven locales.
- Storage that's forbidden, names with control characters or half an emoji, a key held down, 150
  Undos in a row, ticks during a reading, and scrolling and printing up to 400 bookings.

### The bug

**A swap isn't announced if it repeats the last one, and the skipper was asked in between.**

- **Input:** In the sample, ask the skipper. From the post van's menu, swap it with the vet. Ask the
  skipper again, who puts the two back. Then make the same swap again.
- **Right answer:** Both swaps are announced with both names, as the ticket and README.md ("Swapping
  two vehicles", 1) say.
- **What it did:** The first gave "Swapped the post van with the vet…". The second was made, but the
  only live region that changed was the stamp, to "1 boxed in on the run". So a screen reader is told
  of neither the swap nor the names. No real screen reader was tried.
- Likewise, of three Undos in a row only the first gives "Undone.", though nothing promises that one.

### For the owner to decide

The seven questions above still stand. These two were seen as well.

1. **Should "Wave aboard" scroll to the boarding order on a phone?** At 390 by 750 px, scroll the
   sample down by as little as 30 px, and tap that tab. The outline stays on the screen, so nothing
   seems to happen, and "Wave on" is some 1,300 px above it. On the other tabs that page is below the
   outline. From the very top, the order comes into view.
2. **Should a digit move a vehicle in the middle of typing a name?** Typing in the outline goes to the
   line that begins that way. With "SV12 ABC" and "SV30 XYZ" in the middle lane, typing "sv30" to find
   the second sends the first to the starboard lane and then to the quay. Undo brings it back.
