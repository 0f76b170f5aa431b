.recipe { display: grid; grid-template-columns: minmax(0, 1fr); gap: 0.5rem; padding: 0.2rem 0 0.2rem 0.75rem; border-left: 4px solid var(--recipe) }
.recipe-name { width: 12rem; font-weight: 600 }
select { width: auto; min-width: 0 }
.fields { display: flex; flex-wrap: wrap; gap: 0.25rem; align-items: center; min-width: 0 }
.choice, .time { display: flex; gap: 0.25rem; align-items: center; min-width: 0 }
.seconds { flex: none; width: 3.6rem; text-align: end }
