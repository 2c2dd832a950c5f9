.mix-bar { display: flex; gap: 2px; margin: 0; height: 1.75rem; overflow: hidden; border-radius: 0.375rem; print-color-adjust: exact }

.mix-bar > div {
  container-type: inline-size;
  display: grid;
  flex-basis: 0;
  place-content: center;
  background: var(--purpose);
  color: light-dark(white, black);
  font-size: 0.75rem;
  font-weight: 600;
}

@container (max-width: 1.9rem) {
  span { display: none }
}
