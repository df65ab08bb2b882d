.cell { --latte-size: 2rem; display: inline-flex; align-items: center; gap: 0.5rem; vertical-align: middle }
