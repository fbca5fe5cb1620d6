.victory {
  display: flex;
  flex-wrap: wrap;
  gap: 0.6rem;
  align-items: center;
  justify-content: space-between;
  min-height: 4.7rem;
  padding: 0.6rem 1rem;
  border: 1px solid var(--spark);
  border-radius: 14px;
  background: linear-gradient(110deg, #3d3724, var(--card) 70%);
  animation: flash 0.9s ease-out;
}

h2 { margin: 0; font-size: 1.3rem; color: var(--spark); }
p { margin: 0; }

@keyframes flash { from { box-shadow: 0 0 3rem var(--spark); } }

@media (width < 56rem) {
  .victory { position: fixed; z-index: 3; inset: auto 0 0; min-height: 6rem; border-radius: 14px 14px 0 0; }
}
