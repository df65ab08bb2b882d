.cell { --latte-size: 2rem; display: inline-flex; align-items: center; gap: 0.5rem; vertical-align: middle }
.votes { overflow-wrap: anywhere }
.votes small { display: inline }
