/* It has room for its longest message, so that nothing below it moves. */
.coach {
  display: flex;
  gap: 0.75rem;
  align-items: center;
  min-height: 4.7rem;
  padding: 0.35rem 0.6rem 0.35rem 0.9rem;
  border-radius: 14px;
  background: #222b4d;
  transition: background 0.2s;

  /* This keeps it clear of the materials when it's scrolled to. */
  scroll-margin-block: 0.25rem 7rem;
}

p { flex: 1; margin: 0; font-size: 0.95rem; line-height: 1.35; }
strong { display: block; color: var(--pencil); }
button { flex: none; }

.shocked { background: #4a2134; animation: jolt 0.3s; }
.hinting { background: #433c25; }

@keyframes jolt { 20%, 60% { translate: -4px; } 40%, 80% { translate: 4px; } }

@media (width < 40rem) {
  .coach { min-height: 5.4rem; }
  p { font-size: 0.85rem; }
}

@media (width < 32rem) {
  .coach { gap: 0.4rem; min-height: 3.2rem; padding: 0.1rem 0.3rem 0.1rem 0.6rem; border-radius: 10px; }
  p { font-size: 0.8rem; line-height: 1.2; }
}
