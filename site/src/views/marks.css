.island-tag {
  color: var(--island);
  font-size: 0.85rem;
  white-space: nowrap;
}

.island-tag b {
  display: inline-block;
  width: 1.05rem;
  border-radius: 50%;
  background: var(--island);
  color: var(--paper);
  font-size: 0.72rem;
  line-height: 1.05rem;
  text-align: center;
  print-color-adjust: exact;
}
