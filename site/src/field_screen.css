/* On a phone, Clean and Troubled have to fit above the bottom bar, so a very long card scrolls. */
@media (width < 40rem) {
  .main-and-side { gap: 0.75rem }
  .main-and-side > :global(.test-card) { max-height: max(22rem, 100svh - 25.5rem); overflow-y: auto }
}
