.book { width: min(52rem, 100vw - 1.5rem); max-width: none; }
header { display: flex; align-items: center; justify-content: space-between; }
h2 { margin: 0; font-size: 1.5rem; }

.finding { display: flex; flex-wrap: wrap; justify-content: space-between; gap: .5rem; }
.finding .alert { width: 100%; margin: 0; }
.unread { flex-wrap: wrap; }
.where { color: var(--muted-foreground); font-size: .8125rem; }

.opener {
  display: flex;
  align-items: center;
  justify-content: start;
  gap: .75rem;
  width: 100%;
  padding-block: .35rem;
  text-align: start;
}

.opener:hover strong { text-decoration: underline; }
.opener span { display: grid; overflow-wrap: anywhere; }
.opener small { font-weight: 400; color: var(--muted-foreground); }
.thumbnail { width: 3.25rem; height: 3.25rem; }
