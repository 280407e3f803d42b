.book {
  max-width: 80rem;
  margin: 0 auto;
  padding: 0.75rem 1rem 1rem;
}

/* The cloth cover, which shows round the open pages. */
.spread {
  position: relative;
  display: grid;
  grid-template-columns: minmax(0, 1.17fr) minmax(0, 1fr);
  padding: 0.55rem 1.05rem;
  border-radius: 1.1rem;
  background:
    repeating-linear-gradient(0deg, rgb(0 0 0 / 0.08) 0 1px, transparent 1px 3px),
    repeating-linear-gradient(90deg, rgb(255 255 255 / 0.04) 0 1px, transparent 1px 3px),
    var(--cover);
  box-shadow: 0 1rem 2.2rem rgb(0 0 0 / 0.45), inset 0 0 0 1px rgb(255 255 255 / 0.1);
}

/* The shadows are the edges of the leaves underneath. `--out` points away from the spine. */
.page {
  display: flex;
  flex-direction: column;
  padding: 1rem 1.25rem 0.75rem;
  background:
    linear-gradient(calc(var(--out) * 90deg), rgb(90 60 20 / 0.28), rgb(90 60 20 / 0.07) 0.8rem, transparent 3rem),
    var(--paper);
  box-shadow:
    calc(var(--out) * 2px) 0 0 #d3c59f,
    calc(var(--out) * 4px) 0 0 #f1e8cf,
    calc(var(--out) * 5px) 0 0 #c4b48b,
    calc(var(--out) * 7px) 0 0 #e9dfc2;
}

.left {
  --out: -1;
  border-radius: 0.8rem 0.2rem 0.2rem 0.8rem;
}

.right {
  --out: 1;
  border-radius: 0.2rem 0.8rem 0.8rem 0.2rem;
}

/* A narrow window shows the book as a flip pad, with one page above the other. The width has to
   match the one in views/layout.stet. */
@media screen and (max-width: 66rem) {
  .book {
    max-width: 46rem;
    padding: 0 0.25rem 0.5rem;
  }

  .spread {
    grid-template-columns: minmax(0, 1fr);
    gap: 0.4rem;
    padding: 0.35rem;
  }

  .page {
    padding: 0.75rem 0.6rem;
    border-radius: 0.8rem;
    background: var(--paper);
    box-shadow: 0 2px 0 #c4b48b;
  }

  .right.is-first {
    order: -1;
  }
}

@media print {
  .book,
  .spread,
  .page {
    display: block;
    padding: 0;
    background: none;
    box-shadow: none;
  }

  .right {
    break-before: page;
  }
}
