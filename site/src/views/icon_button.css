@media (width < 32rem) {
  .icon { width: 2rem; min-width: 0; padding: 0; }
}
