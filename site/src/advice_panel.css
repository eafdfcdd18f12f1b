section { display: grid; gap: 0.3rem; padding: 1rem 1.1rem; border: 1.5px dashed var(--offer); border-radius: 14px; background: var(--card) }
ul { display: grid; gap: 0.45rem; margin-top: 0.5rem }
li { display: flex; flex-wrap: wrap; align-items: center; gap: 0.2rem 0.6rem }
