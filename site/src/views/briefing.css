.briefing { display: grid; flex: none; gap: 0.6rem; padding: 0.9rem 1rem; border: 1px solid var(--water); border-radius: var(--radius); background: var(--panel) }
h2 { margin: 0; font-size: 1.2rem }
p { margin: 0 }
