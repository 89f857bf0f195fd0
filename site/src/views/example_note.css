.example {
  display: flex;
  flex-wrap: wrap;
  gap: .15rem 1.1rem;
  margin: -.25rem 0 .7rem;
  color: var(--muted-foreground);
}

@media print {
  .example { display: none; }
}
