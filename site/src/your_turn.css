.prompt {
  display: flex;
  flex-wrap: wrap;
  align-items: center;
  gap: 1rem;
  margin-bottom: 1.5rem;
  padding: 1rem;
  border-radius: calc(var(--radius) * 1.4);
  background: var(--primary);
  color: var(--primary-foreground);
}

p { display: grid; flex: 100 1 10rem; margin: 0; overflow-wrap: anywhere }
strong { font-size: 1.1875rem }
a { flex-grow: 1; background: var(--card); color: var(--foreground); font-weight: 600 }
