label { display: flex; flex: none; align-items: center; gap: 0.6rem }
select { width: auto }
