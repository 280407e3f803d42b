/* It stays in sight beside an outline that's longer than the window. */
.facing {
  position: sticky;
  top: 0;
  display: grid;
  grid-template-columns: minmax(0, 1.22fr) minmax(0, 1fr);
  align-items: start;
  gap: 1.1rem;
  padding-top: 0.5rem;
}

.commentary {
  display: flex;
  flex-direction: column;
  gap: 0.9rem;
  padding-top: 0.5rem;
  font-size: 0.95rem;
  line-height: 1.25;
}

.stamp {
  display: block;
  padding: 0.2rem 0.6rem;
  border: 4px double;
  border-radius: 0.4rem;
  font-size: 0.75rem;
  font-weight: 700;
  letter-spacing: 0.08em;
  text-transform: uppercase;
  rotate: -3deg;
}

.stamp.good {
  font-size: 1.05rem;
  rotate: -5deg;
}

@media (prefers-reduced-motion: no-preference) {
  .stamp.good {
    animation: thump 0.3s ease-in;
  }
}

@keyframes thump {
  from {
    opacity: 0;
    scale: 2.2;
  }
}

@media screen and (max-width: 32rem) {
  .facing {
    grid-template-columns: minmax(0, 1fr);
  }

  .commentary {
    order: -1;
    font-size: 1rem;
  }
}
