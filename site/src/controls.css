input[type=range] { flex: 1 1 8rem; width: auto; min-width: 0 }
select { width: auto }

.delays { display: flex; align-items: center; gap: 0.4rem; margin-inline: 0.5rem; color: var(--troupe) }
.delays button { min-width: 2.9rem; font-weight: 700 }
.delays button:enabled { box-shadow: inset 0 0 0 1px var(--troupe) }
.delays button[aria-pressed=true] { background-color: var(--troupe); color: #1d1020 }
