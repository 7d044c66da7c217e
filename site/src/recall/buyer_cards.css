.recalled {
  display: flex;
  flex-wrap: wrap;
  gap: 0.25rem 1.5rem;
  margin-top: 0.75rem;
  padding: 0.5rem 1.25rem;
  border: 1px solid var(--border);
  border-radius: 12px;
  background: var(--card);
  break-inside: avoid;
}

.who { flex: 1 1 15rem; display: grid; gap: 0.25rem; place-content: start; justify-items: start; padding-block: 0.6rem; overflow-wrap: anywhere; }
.list { flex: 4 1 32rem; min-width: 0; }
.list > li { flex-wrap: wrap; align-items: start; }
.list > li > div { flex: 1 1 14rem; }
.list > li > .why { flex: 2 1 22rem; }
.recalled > *, .who > * { margin: 0; }
.why small { margin-top: 0.25rem; }
