/* A long name wraps, so that it doesn't push the places out of sight. */
.name {
  flex: 1;
  white-space: normal;
}

.place {
  font-size: 0.875rem;
  font-style: italic;
  white-space: nowrap;
}
