/* Sizes are in ems, so that the big screen can scale everything at once. */
.stage {
  --life: #fb8b55;
  --saucer: #ffffff1c;
  container-type: inline-size;
  display: grid;
  gap: 1.5em;
  align-content: center;
  padding: 2em clamp(1em, 4vw, 2.5em);
  border-radius: 1.25em;
  background: var(--stage);
  color: var(--milk);
  overflow-wrap: anywhere;
}

h2, p { margin: 0 }
h2 { color: inherit; font: 700 2.4em/1.1 var(--font-heading) }
.eyebrow { color: var(--crema); font-size: 0.85em; font-weight: 700; letter-spacing: 0.12em; text-transform: uppercase }
.aside { color: var(--milk-muted) }

.scene { --latte-size: 14em; display: flex; justify-content: center; align-items: center; gap: 1.25em 3em; animation: arrive 0.5s }
.scene figure { display: grid; flex: none; justify-items: center; gap: 0.4em; max-width: var(--latte-size); margin: 0 }
.scene figcaption { color: inherit; font: italic 1.5em var(--font-heading); text-align: center }
.words { display: grid; gap: 0.6em }
.duelist .aside { display: flex; align-items: center; gap: 0.6em }
.versus { color: var(--crema); font: italic 1.2em/1 var(--font-heading) }

.queue { display: grid; grid-template-columns: repeat(auto-fit, minmax(min(100%, 20em), 1fr)); gap: 0.6em }
.queue .scene { grid-column: 1 / -1 }
.queue .scene:not(:last-child) { --latte-size: 8em; margin-block-end: 0.9em }
.brief { --latte-size: 3.4em; display: grid; grid-template-columns: 5em minmax(0, 1fr); align-items: center; gap: 0.8em; padding: 0.6em 0.8em; border-radius: 0.8em; background: var(--espresso-raised); animation: arrive 0.5s }
.brief:not(.up-next) { box-shadow: inset 0 0 0 0.1em var(--crema) }
.brief figure { display: grid; justify-items: center; margin: 0 }
.brief figcaption { color: inherit; font: italic 1em/1.2 var(--font-heading); text-align: center }
.brief .words { gap: 0.1em }
.brief .duelist { display: flex; flex-wrap: wrap; align-items: center; gap: 0 0.6em }
.brief .eyebrow { letter-spacing: 0.04em }
.brief h2 { font-size: 1.4em }
.brief .aside { font-size: 0.85em }
.brief .versus { font-size: 0.8em }

.chips { display: flex; flex-wrap: wrap; gap: 0.4em; margin: 0.3em 0 0; padding: 0; list-style: none }
.chips li { display: flex; align-items: center; gap: 0.3em; margin: 0; padding: 0.2em 0.8em; border-radius: 1em; background: var(--espresso-raised); color: var(--milk-muted); font-size: 0.9em }
.chips .done { background: var(--crema); color: var(--espresso); font-weight: 600 }

.verdict, .champion, .revealed { display: grid; justify-items: center; align-content: start; gap: 0.3em; text-align: center }
.verdict { gap: 1em }
.cups { display: grid; grid-template-columns: 1fr 1fr; gap: 1em; width: min(100%, 40em) }
.revealed { --latte-size: 9.5em }
.revealed h2 { font-size: 1.9em; animation: arrive 0.9s }
.revealed .chips { justify-content: center }
.revealed.won { --saucer: var(--crema) }
.revealed:not(.won) { color: var(--milk-muted) }
.revealed:not(.won) :global(.latte) { opacity: 0.55 }
.cost { display: flex; flex-wrap: wrap; justify-content: center; align-items: center; gap: 0.2em 0.6em; font-size: 1.15em }

.champion { padding-block-end: 1.5em; border-block-end: 1px solid var(--espresso-raised); animation: arrive 0.9s }
.champion h2 { font-size: 3.4em }
.champion :global(svg) { width: 3em; height: 3em; color: var(--crema) }
.champion + .verdict { font-size: 0.75em }

@container (width < 38em) {
  .scene { --latte-size: 9em; flex-direction: column; text-align: center }
  .scene h2 { font-size: 1.9em }
  .scene .aside, .chips { justify-content: center }
  .revealed { --latte-size: 7em }
  .revealed .aside { font-size: 0.85em }
  .revealed h2 { font-size: 1.4em }
  .champion h2 { font-size: 2.4em }
}

@keyframes arrive { from { opacity: 0; translate: 0 0.5em } }
@media (prefers-reduced-motion) { .scene, .brief, .champion, .revealed h2 { animation: none } }
