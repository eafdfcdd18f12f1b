.gain {
  display: grid;
  place-content: center;
  width: 3.7rem;
  height: 3.7rem;
  border-radius: 10px;
  background: var(--offer-soft);
  color: var(--offer);
  font-size: 0.72rem;
  line-height: 1.1;
  text-align: center;
}
.gain strong { font-size: 1.45rem }

.unit { white-space: nowrap }

.accept { background: none; color: var(--offer); border: 1px solid currentColor; font-weight: 600 }
.accept:hover { background: var(--offer); border-color: var(--offer); color: var(--card) }
