.verdict {
  --tone: var(--success);
  display: flex;
  flex-wrap: wrap;
  align-items: center;
  gap: 0.4rem 0.9rem;
  padding: 0.75rem 1.1rem;
  border: 1px solid color-mix(in srgb, var(--tone) 35%, transparent);
  border-radius: var(--radius);
  background: color-mix(in srgb, var(--tone) 8%, var(--card));
}
.verdict-failed { --tone: var(--destructive) }
.verdict-doubtful { --tone: var(--warning) }
.verdict-stopped, .verdict-working { --tone: var(--foreground) }
.verdict > svg { flex: none; width: 2.1rem; height: 2.1rem; color: var(--tone) }
.verdict > div { flex: 1 1 14rem }
.verdict .warning { display: block; margin-top: 0.4rem; overflow-wrap: anywhere }
.verdict details { padding: 0; border: 0 }
.verdict summary { width: fit-content; padding-block: 0.3rem }
.verdict h2 { color: var(--tone); font-size: 1.4rem; line-height: 1.25 }

.added-note { font-weight: 600 }
