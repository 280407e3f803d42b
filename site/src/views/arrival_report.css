.arrival {
  display: grid;
  grid-template-columns: minmax(0, 1fr);
  gap: 1.1rem;
  margin: 0;
}

.arrival > div {
  display: block;
}

dt {
  border-bottom: 1px solid var(--edge);
  font-size: 1.05rem;
  font-variant-caps: small-caps;
  font-weight: 700;
  letter-spacing: 0.06em;
}

dt:not(.trouble) {
  color: var(--ink);
}

dd {
  margin: 0.35rem 0 0;
}
