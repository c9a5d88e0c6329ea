.made-up {
  display: flex;
  flex-wrap: wrap;
  align-items: center;
  justify-content: space-between;
  gap: 0.5rem 0.75rem;
  padding: 0.5rem 0.75rem;
  border-radius: var(--radius);
  background: color-mix(in srgb, var(--steady) 14%, var(--sheet));
  font-size: 0.82rem;
  font-weight: 600;
}

@media print {
  .made-up { display: none }
}
