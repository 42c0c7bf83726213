.notice {
  display: flex;
  align-items: center;
  gap: 0.5rem;
  margin-bottom: 0.5rem;
  padding: 0.3rem 0.5rem 0.3rem 0.75rem;
  border: 1px solid var(--marigold);
  border-radius: var(--radius);
  background: #57401f;
}

.notice p { flex: 1; margin: 0 }
