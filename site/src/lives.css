/* Sizes are in ems, so that the big screen can scale everything at once. */
.lives { display: inline-flex; gap: 0.1em; color: var(--life) }
.life { display: flex }
.life :global(svg) { width: 1.15em; height: 1.15em; fill: currentColor; transition: fill 0.8s, opacity 0.8s }
.life.lost :global(svg) { fill: transparent; opacity: 0.4 }

.wall { display: grid; gap: 0.75em; align-content: start; padding-block-start: 0.75em }
.wall h2 { display: flex; margin: 0; flex-wrap: wrap; justify-content: space-between; align-items: baseline; gap: 0 1em; font: 700 1.3em var(--font-heading) }
.wall h2 small { color: var(--muted-foreground); font: 0.72em var(--font-sans) }
.wall ol { display: grid; grid-template-columns: repeat(auto-fill, minmax(min(100%, 15em), 1fr)); gap: 0.6em; margin: 0; padding: 0; list-style: none }

.tile { display: grid; grid-template-columns: minmax(0, 1fr) auto 3.65em; gap: 0.1em 0.6em; align-items: center; margin: 0; padding: 0.7em 0.9em; border: 1px solid var(--border); border-radius: 0.7em; background: var(--card) }
.tile strong { grid-column: span 2; font-size: 1.05em; line-height: 1.25; overflow-wrap: anywhere }
.tile small { color: var(--muted-foreground); font-size: 0.82em; line-height: 1.4 }
.tile .lives, .doing { justify-self: end }
.doing { grid-column: span 2 }
.cafe { overflow: hidden; text-overflow: ellipsis; white-space: nowrap }
.cafe:has(+ .total) { grid-column: 1 / -1 }
.tile .total { color: inherit }
.is-up_next { border-color: var(--life) }
.is-champion { border-color: var(--life); background: var(--selected); box-shadow: 0 0 0 1px var(--life) }
:is(.is-with_judges, .is-at_machine, .is-up_next, .is-champion) .doing { color: var(--primary-text); font-weight: 700 }

/* Only those who should be pouring are filled in, so they stand out to someone who can't tell the colors apart. */
.is-at_machine { --life: var(--espresso); --muted-foreground: var(--espresso); --primary-text: var(--espresso); border-color: var(--crema); background: var(--crema); box-shadow: 0 0 0 1px var(--crema); color: var(--espresso) }
.is-with_judges { --primary-text: light-dark(#1d5a96, #8ec5f5); border-color: var(--primary-text); background: light-dark(#eef5fc, #12202e); box-shadow: 0 0 0 1px var(--primary-text) }
.is-out, .is-withdrawn { --life: var(--muted-foreground); border-style: dashed; background: none; color: var(--muted-foreground) }
