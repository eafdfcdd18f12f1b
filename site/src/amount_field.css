.amount { display: flex; align-items: baseline; gap: 0.3rem; font-weight: 600; white-space: nowrap }
.amount input { width: 3.9rem; min-height: 0; height: 1.9rem; padding: 0 0.4rem; font: inherit; text-align: end }
.amount input:disabled { opacity: 1; color: inherit; border-color: transparent; background: none; box-shadow: none }
.amount small { min-width: 1.8rem; color: var(--muted-foreground); font-size: 0.75rem; font-weight: 400 }
