section { display: grid; grid-template-columns: repeat(auto-fit, minmax(min(14rem, 100%), 1fr)); gap: 0.4rem 2rem; margin: 0.5rem var(--margin) 0; padding: 0.55rem 0.9rem; border: 1px solid var(--rule); border-radius: 0.7rem; background: var(--panel) }
section > div { display: flex; align-items: center; gap: 0.5rem }
label { flex: 1; min-width: 0; white-space: nowrap }
input { accent-color: #63c8f5 }
.amount { width: 2.6rem; color: var(--faint); font-variant-numeric: tabular-nums }
