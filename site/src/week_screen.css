.week { display: grid; grid-template-columns: auto repeat(4, minmax(0, 1fr)); gap: 0.5rem }
.week > b { padding-inline: 0.85rem }
.week > .weekday { align-self: center; padding-inline: 0 0.5rem }

.slot {
  display: grid; align-content: center; gap: 0.4rem; min-height: 5rem; padding: 0.6rem 0.85rem;
  border-radius: var(--radius); color: inherit; text-decoration: none;
  background: color-mix(in srgb, var(--heat, var(--mustard)) var(--rush), var(--card));
}
a.slot:hover { box-shadow: inset 0 0 0 2px var(--foreground) }
.slot > small { display: flex; flex-wrap: wrap; gap: 0 0.75rem; color: inherit }
.unworked { border: 1px dashed var(--border); background: none; color: var(--muted-foreground) }
.leaders { display: flex; align-items: center; gap: 0.4rem; min-width: 0 }
.leaders strong { overflow: hidden; text-overflow: ellipsis; white-space: nowrap }

.rush-1 { --rush: 8% }
.rush-2 { --rush: 18% }
.rush-3 { --rush: 34% }
.rush-4 { --rush: 54% }
.rush-5 { --rush: 85% }

@media (prefers-color-scheme: dark) { .week { --heat: #7a5800 } }

@media (max-width: 40rem) {
  .week { gap: 0.25rem; font-size: 0.8rem }
  .week > b, .slot { padding-inline: 0.35rem }
  .week > .weekday { padding: 0 }
  .slot > small { font-size: 0.66rem }
  .leaders { flex-wrap: wrap; gap: 0.2rem }
  .leaders strong { flex-basis: 100%; font-size: 0.72rem; line-height: 1.2; white-space: normal }
}
