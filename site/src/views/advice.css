/* A slip of paper, taped into the book. */
.advice {
  position: relative;
  display: grid;
  gap: 0.55rem;
  margin: 0.2rem 0 0.5rem;
  padding: 1.1rem 0.8rem 0.8rem;
  background: #fffbea;
  box-shadow: 0 1px 5px rgb(70 50 10 / 0.3);
  font-size: 0.9rem;
  rotate: 0.8deg;
}

.advice::before {
  content: "";
  position: absolute;
  inset: -0.5rem 35% auto;
  height: 1.05rem;
  background: rgb(205 180 115 / 0.5);
  rotate: -3deg;
}

p {
  margin: 0;
}

.keys {
  line-height: 1.5;
}

@media (hover: hover) {
  .touch {
    display: none;
  }
}

@media (hover: none) {
  .keys {
    display: none;
  }
}

@media print {
  .advice {
    display: none;
  }
}
