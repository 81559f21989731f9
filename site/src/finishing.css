.pots { display: flex; gap: 0.5rem }

.pots input {
  appearance: none;
  width: 1.6rem;
  height: 1.6rem;
  margin: 0;
  border: 2px solid var(--ink);
  border-radius: 50%;
  background: var(--pot);
  cursor: pointer;
}

.pots input::before, .pots input::after { content: none }
.pots input:checked { box-shadow: 0 0 0 2px var(--paper), 0 0 0 4px var(--ink) }
.pots input:focus-visible { outline-offset: 5px }

form { display: grid; grid-template-columns: minmax(0, 1fr) auto; gap: 0.5rem; align-items: center; min-height: 3.25rem; padding: 0.45rem 0.9rem }
form button { margin: 0; align-self: center; font-weight: 800 }
