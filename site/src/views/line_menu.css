.name {
  flex: 1;
}

.place {
  font-size: 0.875rem;
  font-style: italic;
  white-space: nowrap;
}
