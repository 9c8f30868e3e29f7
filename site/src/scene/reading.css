.reading {
  font-family: var(--font-heading);
  font-weight: 700;
  white-space: nowrap;
}

.join {
  margin: 0 1px;
  border-left: 2px solid color-mix(in srgb, var(--train) 55%, transparent);
}
