.street-card { display: flex; flex-direction: column; gap: 0.6rem; height: 100%; line-height: 1.4; }

/* The title is an enamel street sign. */
h2 {
  margin: 0;
  padding: 0.5rem 0.75rem;
  border-radius: 8px;
  outline: 2px solid #fdf6e3;
  outline-offset: -5px;
  background: #1d6b57;
  color: #fdf6e3;
  font-family: var(--font-heading);
  font-size: 1.1rem;
  text-align: center;
}

h3 { margin: 0; color: var(--brass); font-size: 0.85rem; }
ul, ol { display: grid; gap: 0.35rem; margin: 0; padding-left: 1.2rem; font-size: 0.85rem; }
li { margin: 0; }
.buttons { margin-top: auto; }
