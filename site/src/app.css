.page {
  display: grid;
  grid-template-columns: 19.5rem minmax(0, 1fr) clamp(19rem, 27vw, 28rem);
  align-items: start;
  gap: 1rem 1.5rem;
  max-width: 98rem;
  margin-inline: auto;
  padding: 1rem 1.5rem 3rem;
}

header { grid-column: 1 / -1; display: flex; flex-wrap: wrap; align-items: center; gap: 0.25rem 1rem }
.logo { display: flex; align-items: center; gap: 0.4rem; color: var(--have); font: 700 1.5rem var(--font-heading) }

main { display: grid; grid-template-columns: minmax(0, 1fr); gap: 1.25rem }
#lost { padding: 0.6rem 0.9rem; border-radius: 14px; background: var(--offer-soft) }
.right { position: sticky; top: 1rem; max-height: calc(100dvh - 2rem); overflow-y: auto }
.right { margin: -4px; padding: 4px } /* This leaves room for a focus ring. */

@media (height >= 50rem) { .left { position: sticky; top: 1rem; max-height: calc(100dvh - 2rem); overflow-y: auto } }

@media (width < 72rem) {
  .page { grid-template-columns: minmax(0, 1fr) 36vw }
  .left { display: none }
}

@media (width < 46rem) {
  .page { grid-template-columns: minmax(0, 1fr); padding-inline: 0.9rem }
  .right { position: static; max-height: none }
}
