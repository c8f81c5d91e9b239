.editors-note {
  margin-bottom: 0.5rem;
  padding-inline-start: 1rem;
  border-inline-start: 3px solid var(--border);
  color: var(--muted-foreground);
  white-space: pre-line;
}
.editors-note :global([dir=rtl]) { display: block }
.later { margin-top: 1.5rem }
.left-out { border: 1px dashed var(--input); background: none; box-shadow: none }
