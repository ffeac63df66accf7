.checklist { display: grid; gap: 0.35rem; margin: 0; padding: 0; font-size: 0.85rem; }
li, .finished { display: flex; align-items: center; gap: 0.5rem; margin: 0; }
.met { color: var(--success); }
.prices { font-size: 0.75rem; }

.finished {
  padding: 0.6rem 0.75rem;
  border-radius: 8px;
  background: var(--brass);
  color: var(--ink);
  font-weight: 700;
  animation: pop 0.4s cubic-bezier(0.3, 1.8, 0.5, 1);
}

@keyframes pop { from { transform: scale(0.7); opacity: 0; } }
