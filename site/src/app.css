.page { max-width: 84rem; margin: 0 auto; padding: 0.75rem 1.25rem 2rem }
h1 { margin: 0; font-size: 1.7rem; font-style: italic; color: var(--primary-text) }
.panel { background: var(--panel); border: 1px solid var(--rule); border-radius: 14px }
.theater { overflow: hidden }
.workbench, .replay { padding: 0.8rem }
main { display: grid; grid-template-columns: 3fr 2fr; gap: 0.9rem; align-items: start }
