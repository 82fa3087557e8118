.swatch {
  min-height: 4rem;
  border-radius: 3px 3px 0 0;
  /* The weave, and then a soft fold. */
  background-image:
    repeating-linear-gradient(0deg, rgb(0 0 0 / 5%) 0 1px, transparent 1px 3px),
    repeating-linear-gradient(90deg, rgb(255 255 255 / 7%) 0 1px, transparent 1px 3px),
    linear-gradient(90deg, rgb(0 0 0 / 7%), transparent 25% 75%, rgb(0 0 0 / 7%));
  mask: conic-gradient(from -45deg at bottom, #0000, #000 1deg 89deg, #0000 90deg) 50% / 10px 100%;
  transition: background-color 0.8s;
  print-color-adjust: exact;
}

.recipe { margin: 0; font-size: 0.875rem }
