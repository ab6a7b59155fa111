ol { display: grid; grid-template-columns: 1fr 1fr; gap: 0.4rem; margin: 1rem 0; padding: 0; list-style: none }
li { display: grid; margin: 0 }

li button {
  display: flex;
  align-items: center;
  justify-content: space-between;
  padding: 0.6rem 0.7rem;
  border-radius: 8px;
  background: #33203a;
  text-align: left;
}

li button:hover { background: #452b4e }
small { display: block }
.passed { display: grid; color: var(--gold) }
