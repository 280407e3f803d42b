.slip {
  width: 33rem;
  max-width: calc(100vw - 1rem);
}

.fields {
  display: grid;
  grid-template-columns: minmax(0, 1.4fr) repeat(2, minmax(0, 1fr));
  gap: 0.8rem;
}

h2,
p {
  margin: 0;
}

p {
  font-style: italic;
}

@media (max-width: 32rem) {
  .fields {
    grid-template-columns: repeat(2, minmax(0, 1fr));
  }

  .who,
  label:has(select) {
    grid-column: span 2;
  }
}
