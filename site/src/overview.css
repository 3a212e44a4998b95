.overview { --leaf-width: 1.6px; display: flex; min-width: 0; overflow-x: auto; scrollbar-width: thin }

button {
  display: flex;
  flex: none;
  align-items: end;
  gap: 0.15rem;
  justify-content: center;
  padding: 0.3rem 0;
  border-radius: var(--radius);
  font-size: 0.7rem;
  color: var(--faded-ink);
  outline-offset: -2px;
}

button:disabled { opacity: 1 }
button:enabled:hover, button[aria-current="true"] { background: var(--sheet) }
svg { flex: none; height: 2.1rem }
