.line {
  display: grid;
  grid-template-columns: minmax(0, 1fr) var(--margin-width);
  align-items: center;
  width: 100%;
  min-height: var(--rule-height);
  transition: opacity 0.4s;
}

/* A faded line is all in the darkest ink, which at this strength still has a contrast of 4.5. */
.ashore {
  --pencil: var(--ink);
  opacity: 0.72;
  filter: grayscale(1);
}

.ashore :global(.island-tag) {
  --island: var(--ink);
}

.entry {
  display: flex;
  align-items: center;
  gap: 0.45rem;
  padding-right: 0.5rem;
  line-height: 1.1;
}

.entry :global(svg) {
  flex: none;
  color: var(--pencil);
}

.name {
  flex: 1;
}

/* A tick goes at the very edge of the row, where it takes no room from the name. */
.tick {
  position: absolute;
  left: 0.1rem;
}

/* Unlike the other pictures, a tick stays on a narrow page. */
.entry .tick :global(svg) {
  display: block;
  color: var(--green-ink);
  stroke-width: 3.5;
}

.heading .name {
  font-weight: 700;
  letter-spacing: 0.1em;
  font-variant-caps: small-caps;
  font-size: 1.05rem;
}

.trailer .name {
  font-style: italic;
}

.length,
.length-left,
.waiting {
  color: var(--pencil);
  font-size: 0.875rem;
  text-align: right;
  white-space: nowrap;
}

.heading b {
  color: var(--ink);
  font-size: 1rem;
}

.tall {
  padding: 0.1rem 0.25rem;
  border: 1px solid var(--edge);
  border-radius: 3px;
  color: var(--pencil);
  font-size: 0.7rem;
  white-space: nowrap;
}

.bound-for {
  flex: 0 0 5.6rem;
}

.bound-for:has(.boards-at) {
  padding: 0.1rem 0 0.15rem;
}

.boards-at {
  display: block;
  color: var(--pencil);
  font-size: 0.8rem;
  font-style: italic;
}

.note {
  padding: 0.1rem 0 0.1rem 0.5rem;
  font-size: 0.82rem;
  font-style: italic;
  line-height: 1.05;
}

/* On a narrow page, names come before pictures and exact heights. */
@container outline (max-width: 37.5rem) {
  .height,
  .entry :global(svg) {
    display: none;
  }
}

/* A phone has no room for a wide margin, so each note is written under its line. */
@media screen and (max-width: 40rem) {
  .entry {
    gap: 0.3rem;
    min-height: var(--rule-height);
    padding-right: 0.25rem;
  }

  .bound-for {
    flex-basis: 4.8rem;
  }

  .note {
    grid-row: 2;
    margin-top: -0.25rem;
    padding: 0 0.5rem 0.4rem 0;
    font-size: 0.88rem;
  }
}
