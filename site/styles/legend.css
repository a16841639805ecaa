.legend { display: flex; flex-wrap: wrap; gap: 0.5rem 0.9rem; margin: 0; padding: 0; list-style: none }
.legend li { display: flex; align-items: center; gap: 0.5rem; margin: 0; font-size: 0.8125rem; line-height: 1.2 }
.legend small { display: block; color: var(--muted-foreground) }

.swatch {
  min-width: 1.9rem;
  padding: 0.4rem 0.5rem;
  border-radius: 5px;
  background: var(--shade);
  color: var(--on-shade);
  font-weight: 600;
  text-align: center;
}
