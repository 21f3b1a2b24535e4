.notices { display: grid; gap: 0.5rem }

/* It stays on the page while it's empty, so that a screen reader announces the first notice. */
.notices:not(:has(.notice)) { position: absolute }

.notice { padding: 0.55rem 0.7rem; border: 2px solid var(--beyond); border-radius: var(--radius); background: white }
h3 { margin: 0; font-size: 1.02rem; color: var(--beyond) }
p { margin: 0.1rem 0 0; font-size: 0.82rem; line-height: 1.35 }
button { margin-top: 0.45rem }
