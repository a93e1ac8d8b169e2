aside {
  display: flex;
  flex-direction: column;
  min-height: 0;
  overflow: hidden;
  border: 1px solid var(--rule);
  border-radius: 1rem;
  background: var(--panel);
}

header { padding: 1rem 1.1rem 0.8rem; border-bottom: 1px solid var(--rule) }
h2 { font: italic 400 1.4rem / 1.3 var(--font-heading) }
.summary, small, abbr { color: var(--mist) }
.empty { margin: auto 1rem; border: 0; color: var(--mist) }

ol { position: relative; margin: 0; padding: 0.4rem; overflow-y: auto; list-style: none; scrollbar-width: thin }
li { margin: 0 }
li.ahead .title { color: var(--mist) }

button {
  display: grid;
  grid-template-columns: 1.75rem 1fr auto;
  align-items: center;
  gap: 0.7rem;
  width: 100%;
  padding: 0.35rem 0.6rem;
  border-radius: 0.6rem;
  color: var(--silver);
  text-align: start;
}

button:hover { background: #14243b }
button[aria-current] { background: #1b3150 }
small { display: block; font-size: 0.75rem }
abbr { font-size: 0.7rem; letter-spacing: 0.08em }

.place {
  border: 1px solid color-mix(in srgb, currentColor 45%, transparent);
  border-radius: 50%;
  font-size: 0.72rem;
  line-height: calc(1.75rem - 2px);
  text-align: center;
}

@media (max-width: 62rem) {
  /* If a short list made the page shorter, it would scroll, and the rink would jump. At this height
     a small phone can show the whole list and the rink's buttons together. */
  aside { height: 20.5rem }
}
