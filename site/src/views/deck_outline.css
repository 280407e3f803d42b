.crossing {
  margin: 0.2rem 0;
  font-size: 0.875rem;
  font-style: italic;
}

/* This dresses Stet's tree as a ruled page with a red margin. */
.outline {
  --margin-width: 13rem;
  --rule-height: 2rem;
  position: relative;
  flex: 1;
}

.outline::after {
  content: "";
  position: absolute;
  inset: 0 var(--margin-width) 0 auto;
  border-right: 3px double var(--margin-rule);
  pointer-events: none;
}

.outline :global(.tree) {
  container: outline / inline-size;
  overflow: visible;
  background: none;
  color: inherit;
  font: inherit;
}

.outline :global(.tree-row) {
  position: relative;
  height: auto;
  padding: 0 0 0 calc((var(--depth) - 1) * 0.5rem);
  gap: 0;
  border-bottom: 1px solid var(--rule);
  border-radius: 0;
}

.outline :global(.tree-row[aria-level="1"]) {
  border-bottom-color: var(--pencil);
  background-color: rgb(140 110 50 / 0.09);
}

.outline :global(.tree-row[aria-selected="true"]) {
  color: inherit;
  font-weight: inherit;
}

.outline :global(.tree-row[aria-selected="true"]:not([aria-level="1"])) {
  background-color: var(--highlight);
}

.outline :global(.tree-text) {
  flex: 1;
  overflow: visible;
  white-space: normal;
}

.outline :global(.tree-row:not([aria-level="1"])) {
  cursor: grab;
}

/* The tree would announce where a line was dropped, but the book says where it really went. */
.outline :global(.movable-news) {
  display: none;
}

/* A line's menu sits just inside the margin rule, in room that each line leaves for it. */
.outline :global(.tree-buttons) {
  position: absolute;
  top: 0.15rem;
  right: calc(var(--margin-width) + 3px);
  margin: 0;
  padding: 0;
}

.outline :global(.tree-buttons button.icon) {
  width: 1.3rem;
  min-width: 0;
  height: 1.7rem;
  min-height: 0;
  padding: 0;
}

.outline :global([aria-selected="true"] .tree-buttons) {
  display: flex;
  visibility: visible;
}

.outline :global(.movable-lifted) {
  background: var(--popover);
  font: inherit;
  rotate: -2deg;
}

@media (max-width: 78rem) {
  .outline {
    --margin-width: 10.5rem;
  }
}

@media screen and (max-width: 40rem) {
  .outline {
    --margin-width: 1.6rem;
    --rule-height: 2.25rem;
  }

  .outline :global(.tree-row) {
    align-items: start;
  }

  .outline :global(.tree-arrow) {
    height: var(--rule-height);
  }

  .outline :global(.tree-buttons) {
    right: -0.4rem;
  }

  .outline :global(.tree-buttons button.icon) {
    width: 2rem;
    height: 2rem;
  }
}
