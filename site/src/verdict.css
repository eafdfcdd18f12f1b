.verdict { display: flex; flex-wrap: wrap; align-items: baseline; gap: 0.5rem 1rem }
h1 { font-size: clamp(2rem, 3.2vw, 2.9rem); line-height: 1.1; outline: none; scroll-margin-top: 4rem }
#passed { flex-basis: 100%; color: var(--offer); font-weight: 600 }
.goal { flex-basis: 100%; display: flex; flex-wrap: wrap; align-items: center; gap: 0.25rem 0.75rem }
