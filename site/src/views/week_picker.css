.levels, .weeks { display: flex; align-items: center; }
.levels button:not(:first-child) { border-left: 0; border-start-start-radius: 0; border-end-start-radius: 0; }
.levels button:not(:last-child) { border-start-end-radius: 0; border-end-end-radius: 0; }
.weeks button { border-color: transparent; }
.week { min-width: 4rem; font-weight: 700; text-align: center; }

@media (max-width: 34rem) {
  .levels { width: 100%; }
  .levels button { flex: 1; }
  .weeks { margin-right: auto; }
}
