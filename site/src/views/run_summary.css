.run {
  margin: 0;
  padding: 0 0 0 0.45rem;
  list-style: none;
}

/* A dotted course joins the ports, as on a chart. */
li {
  position: relative;
  margin: 0;
  padding: 0 0 0.85rem 1rem;
  border-left: 2px dotted var(--pencil);
}

li:last-child {
  padding-bottom: 0;
  border-color: transparent;
}

li::before {
  content: "";
  position: absolute;
  top: 0;
  left: calc(-0.5rem - 1px);
  box-sizing: border-box;
  width: 1rem;
  height: 1rem;
  border: 2px solid var(--island, var(--ink));
  border-radius: 50%;
  background: var(--wash, var(--paper));
}

h3 {
  margin: 0 0 0.15rem;
  color: var(--island, var(--ink));
  font-size: 1.1rem;
  line-height: 1;
}

small {
  color: var(--pencil);
  font-weight: 400;
}

p {
  margin: 0;
}

.trouble {
  font-style: italic;
}
