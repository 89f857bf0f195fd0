.kiln {
  display: grid;
  grid-template-columns: 100%;
  gap: 1rem;
  padding: 1.25rem;
  border: 1px solid var(--border);
  border-radius: 14px;
  background: var(--card);
  box-shadow: var(--lift);
}

.showcase { display: flex; align-items: center; gap: 1.5rem; }
.hero { width: 46%; box-shadow: 0 10px 22px -8px #0006; }
.verdict { display: grid; flex: 1; gap: .5rem; min-width: 0; }
.verdict h2 { margin: 0; font-size: 2rem; line-height: 1.1; }
.verdict p { margin: 0; }

.stages { display: flex; flex-wrap: wrap; gap: .15rem; margin-top: .4rem; }

.stages button {
  display: grid;
  grid-template-columns: 100%;
  gap: .15rem;
  width: 3.25rem;
  padding: .25rem;
  border-radius: 8px;
  color: var(--muted-foreground);
  font-size: .75rem;
  text-align: center;
}

.stages button:hover { background: var(--muted); }
.stages button[aria-pressed=true] { background: var(--selected); color: var(--primary-text); }

@media (width < 30rem) {
  .kiln { padding: 1rem; }
  .showcase { flex-direction: column; gap: 1rem; text-align: center; }
  .hero { width: 64%; }
  .stages { justify-content: center; }
}
