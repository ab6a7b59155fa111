input[type=range] { flex: 1 1 8rem; width: auto; min-width: 0 }
select { width: auto }
