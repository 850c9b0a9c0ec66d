.masthead, main {
  box-sizing: border-box;
  max-width: 84rem;
  margin-inline: auto;
  padding: 1rem clamp(0.75rem, 3vw, 2rem);
}

.masthead {
  display: flex;
  flex-wrap: wrap;
  align-items: center;
  justify-content: space-between;
  gap: 0.5rem 2rem;
  padding-block: 1.25rem 0.25rem;
}

h1 {
  display: flex;
  align-items: center;
  gap: 0.6rem;
  color: var(--primary-text);
  font-size: 1.75rem;
}

.alert { margin-bottom: 1rem; }

@media print {
  :global(body:has(dialog[open])) :is(.masthead, main) { display: none; }
}
