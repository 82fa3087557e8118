.back { display: inline-flex; align-items: center; gap: 0.3rem; font-size: 0.875rem; text-decoration: none }

.bench { display: grid; align-items: start; gap: 1.25rem; --piece-height: 4.5rem }

@media (width >= 56rem) {
  .bench { grid-template-columns: minmax(0, 2fr) minmax(0, 3fr); --piece-height: 12rem }
}
