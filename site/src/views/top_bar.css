.top-bar { display: flex; flex-wrap: wrap; align-items: center; gap: 0.25rem 0.7rem; padding: 0.55rem 0.2rem; }
h1 { margin: 0; font-size: 1.2rem; }
.actions { display: flex; margin-inline-start: auto; }

@media (max-width: 68rem) {
  .hint { display: none; }
}
