/* The panel and its shade have to keep to the room that lens.stet leaves for them. Names in backticks are its layouts, and the rules for `sideways` are in style.css. */
header { position: fixed; inset: 0 0 auto; z-index: 1; display: grid; grid-template-columns: minmax(max-content, 1fr) auto minmax(min-content, 1fr); gap: 4px 16px; align-content: start; align-items: center; min-height: 92px; padding: 12px 22px 0; background: linear-gradient(#070813f2 64%, transparent); pointer-events: none; }
h1 { margin: 0; font: 500 24px/1.2 Georgia, "Times New Roman", serif; }
p { margin: 0; }

.towns { min-width: 0; pointer-events: auto; }
.towns :global([role="tablist"]) { gap: 0 14px; margin: 0; border: 0; box-shadow: none; }
.towns :global([role="tab"]) { min-height: 0; height: 30px; padding: 0; font-size: 13px; }

.sum { text-align: center; }
.equation { display: flex; flex-wrap: wrap; gap: 0.3em; align-items: center; justify-content: center; color: var(--dim); font-size: 17px; }
.equation b { width: 1.65em; border-radius: 50%; background: var(--line); color: #03141d; font-weight: 800; line-height: 1.65; animation: arrive 0.5s; }
.equation strong { color: #fff; font-size: 2.1em; line-height: 1.1; text-shadow: 0 0 16px #35c9ff; animation: arrive 0.5s; }
.equation.long { font-size: 14px; }
.caption { color: var(--dim); font-size: 13px; }
.goal, .ties, .flow-rate { margin-left: 10px; padding: 1px 8px; border: 1px solid currentColor; border-radius: 1em; color: var(--gold); white-space: nowrap; }
.ties { color: var(--line); }
.flow-rate { color: #fff; font-weight: 700; }
.hunting .equation { --line: var(--hunt); }
.hunting .equation strong { text-shadow: 0 0 16px var(--hunt); }
.goal.met { border-color: var(--gold); background: var(--gold); color: #221600; font-weight: 700; }

.attendance { display: grid; gap: 4px; justify-items: end; color: var(--dim); font-variant-numeric: tabular-nums; text-align: right; }
.attendance strong { color: #fff; }
.attendance em { color: #ff8e9b; font-style: normal; }
progress { width: 190px; height: 4px; --primary: var(--gold); }

@keyframes arrive { from { scale: 1.6; opacity: 0; } }

/* A long sum does without its discs, or it would wrap and push the panel over the town. */
@media (max-width: 1200px), (max-height: 359px) {
  .equation.long { gap: 0 0.15em; font-size: 12px; }
  .equation.long b { width: auto; background: none; color: var(--line); }
}

@media (max-width: 1100px) {
  header { padding-inline: 14px; }
  .towns :global([role="tablist"]) { gap: 0 10px; }
  .equation { font-size: 14px; }
  .attendance, .caption { font-size: 11px; }
  progress { width: 130px; }
}

/* `stacked`, unless the window is `sideways`, whose rules go on top of these. */
@media (max-width: 720px) {
  header { grid-template-columns: minmax(0, 1fr); padding: 8px 12px 16px; }
  h1 { font-size: 18px; text-align: center; }
  .towns :global([role="tablist"]) { justify-content: safe center; }
  .attendance { display: flex; gap: 12px; justify-content: center; text-align: center; }
  progress { display: none; }
  .goal, .ties, .flow-rate { margin-left: 4px; padding-inline: 5px; }
}

@media (max-width: 359px) {
  .towns :global([role="tablist"]) { gap: 0 7px; }
  .towns :global([role="tab"]) { font-size: 12px; }
}
