p {
  margin: 0;
  font-style: italic;
}

.waving,
.sharing {
  display: flex;
  flex-wrap: wrap;
  gap: 0.3rem;
}

/* When it's scrolled into a short window, the button isn't left on the very edge. */
.waving {
  scroll-margin-bottom: 3rem;
}

.waving .primary {
  flex: 1;
}

.next {
  width: 100%;
}

/* The name keeps to one line, so that the button under it stays still from call to call. */
.next b {
  display: block;
  overflow: hidden;
  font-size: 1.4rem;
  font-style: normal;
  text-overflow: ellipsis;
  white-space: nowrap;
}

/* For the same reason, there's room for a joiner's call to take a second line. */
.has-joiners {
  min-height: 4.2rem;
}

h3 {
  margin: 0 0 0.3rem;
  font-size: 1.2rem;
  font-style: italic;
}

h4 {
  margin: 0;
  border-bottom: 1px solid var(--edge);
  font-size: 1.05rem;
  font-variant-caps: small-caps;
  letter-spacing: 0.06em;
}

ol {
  margin: 0.2rem 0 0.5rem;
  padding-left: 1.7rem;
}

li {
  margin: 0;
  padding: 0.1rem 0.2rem;
}

.up-next {
  background: var(--highlight);
}

.waved {
  color: var(--pencil);
  text-decoration: line-through;
}

@media print {
  .waving {
    display: none;
  }
}
