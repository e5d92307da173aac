.checklist { display: grid; gap: .5rem; margin: 0; padding: 0; list-style: none }
.checklist li { display: flex; gap: .5rem; align-items: center; margin: 0 }
.checklist small { flex: none; margin-inline-start: auto; color: var(--muted-foreground) }
.checklist .done { color: var(--success); font-weight: 500 }
