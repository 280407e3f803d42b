nav {
  padding: 0 2.2rem;
}

nav :global([role="tablist"]) {
  align-items: end;
  gap: 0.25rem;
  height: 2.3rem;
  overflow: visible;
  border: 0;
  box-shadow: none;
}

nav :global([role="tab"]) {
  height: auto;
  min-height: 0;
  margin: 0;
  padding: 0;
  border: 0;
  box-shadow: none;
  outline-color: var(--ink);
  outline-offset: -4px;
}

.index {
  display: flex;
  align-items: center;
  gap: 0.5rem;
  height: 1.85rem;
  padding: 0 1rem;
  border-radius: 0.55rem 0.55rem 0 0;
  background: var(--wash, #eadfbf);
  box-shadow: inset 0 -0.5rem 0.5rem -0.3rem rgb(0 0 0 / 0.3);
  color: var(--ink);
  font-size: 1rem;
  white-space: nowrap;
  transition: height 0.15s;
}

nav :global([aria-selected="true"]) .index {
  height: 2.3rem;
  background: var(--wash, var(--paper));
  box-shadow: none;
  font-weight: 700;
}

.stuck {
  padding: 0 0.4rem;
  border-radius: 1rem;
  background: var(--red-ink);
  color: white;
  font-size: 0.78rem;
  font-weight: 400;
  line-height: 1.15rem;
}

/* The width has to match the one in layout.stet. */
@media (max-width: 66rem) {
  nav {
    position: sticky;
    top: 0;
    z-index: 3;
    padding: 0.3rem 0.8rem 0;
    background: var(--desk);
  }
}

@media (max-width: 44rem) {
  nav :global([role="tablist"]) {
    gap: 2px;
  }

  .index {
    position: relative;
    padding: 0 1.7vw;
    font-size: min(1rem, 3.6vw);
  }

  .stuck {
    position: absolute;
    top: -0.7rem;
    right: 0;
    height: 1.15rem;
  }

  .why {
    font-size: 0;
  }
}

@media print {
  nav {
    display: none;
  }
}
