p { margin: 0; font-size: 0.8125rem; line-height: 1.2; color: var(--alarm) }

.lost {
  display: flex;
  flex: none;
  justify-content: space-between;
  align-items: center;
  gap: 0.5rem;
}

button { flex: none }
