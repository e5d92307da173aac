.tried { display: grid; grid-template-columns: auto repeat(3, minmax(0, 1fr)); gap: .375rem; align-items: center; font-size: .8125rem }
[role=row] { display: contents }
[role=columnheader] { display: grid; justify-items: center }
[role=rowheader] { padding-inline-end: .25rem }

[role=cell] {
  padding-block: .75rem;
  border: 1px dashed var(--input);
  border-radius: 8px;
  color: var(--muted-foreground);
  text-align: center;
}

[role=cell].missed { border-color: transparent; background: var(--border); color: var(--foreground) }
[role=cell].next { border-color: transparent; background: var(--marigold); color: var(--on-marigold); font-weight: 600 }
