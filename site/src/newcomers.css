#newcomers { margin-block: 1.5rem; border: 2px solid var(--primary) }
.people > li { flex-wrap: wrap }
.who { display: grid; flex: 1 1 12rem; justify-items: start }
