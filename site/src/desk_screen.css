.desk { display: grid; gap: 1rem }
.controls { align-content: start; overflow-wrap: anywhere }
.controls h2 { font: 700 1.5rem/1.15 var(--font-heading) }
.step { min-height: 3.25rem; width: 100%; font-size: 1.05rem }
.missing { margin: 0; padding-inline-start: 1.25rem }

.sides { display: grid; grid-template-columns: 1fr 1fr; gap: 0.5rem; margin: 0; text-align: center }
.sides div { display: block; padding: 0.9rem 0.5rem; border: 1px dashed var(--life); border-radius: var(--radius); background: var(--selected) }
.sides dt { color: var(--muted-foreground); font-size: 0.85rem }
.sides dd { margin: 0; font: 700 1.25rem/1.2 var(--font-heading); overflow-wrap: anywhere }

@media (width >= 60rem) {
  .desk { grid-template-columns: 23rem minmax(0, 1fr) }
}
