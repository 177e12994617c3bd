form { max-width: none }
.ask { display: flex; flex-wrap: wrap; align-items: center; gap: 0.375rem 0.75rem }
