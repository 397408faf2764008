/* The panel and its shade have to keep to the room that lens.stet leaves for them. Names in backticks are its layouts, and the rules for `sideways` are in style.css. */
footer { position: fixed; inset: auto 0 0; display: grid; grid-template-columns: auto 1fr auto auto; gap: 6px; align-content: end; align-items: center; min-height: 84px; padding: 0 22px 14px; background: linear-gradient(transparent, #070813f2 28px); pointer-events: none; }
p { margin: 0; }

.budget { min-width: 180px; color: var(--dim); font-size: 13px; }
.budget b { color: var(--gold); }
.planks { display: flex; gap: 4px; align-items: center; height: 26px; }
.planks i { width: 8px; height: 22px; border-radius: 3px; background: var(--gold); box-shadow: 0 0 10px #ffb83080; }

.words { display: grid; gap: 3px; margin-inline: 18px; line-height: 1.3; text-align: center; text-wrap: balance; text-shadow: 0 0 3px #070813, 0 0 6px #070813, 0 0 6px #070813; }
.hint { color: var(--dim); font-size: 12px; }
.remark { color: #f1f3ff; font-size: 15px; }
.remark.refusal { color: #ff9ca7; }
.buttons { display: flex; gap: 6px; align-items: center; justify-content: center; pointer-events: auto; }
.show-me { flex: none; min-width: 6.2em; }

/* Where the row is short of room, the icons' buttons all get narrower alike, and keep their height. */
.buttons, .segmented { min-width: 0; }
.buttons .icon { flex: 0 1 auto; min-width: 0; padding-inline: 0; }
.segmented { flex: 0 1 auto; flex-wrap: nowrap; }

.find { border: 1px solid var(--hunt); background: #0b0d1c; color: var(--hunt); white-space: nowrap; pointer-events: auto; }
.find[aria-pressed="true"] { background: var(--hunt); color: #03141d; }

/* `long_remark`: the remark is in a narrow column here, and may take three lines. */
@media (min-width: 1001px) and (max-width: 1399px) and (min-height: 501px) {
  footer { min-height: 108px; }
}

@media (max-width: 1100px) {
  footer { padding-inline: 14px; }
  .words { margin-inline: 6px; }
  .find { padding-inline: 8px; font-size: 13px; }
  .remark { font-size: 13px; }
  .buttons { gap: 2px; }
}

/* A `low` window has no room for the hint, and nor has one of 900 wide or less. */
@media (max-width: 900px), (max-height: 500px) {
  .hint { display: none; }
}

/* The buttons leave no room for the remark beside them, so it goes above. They're wider on a touch screen. */
@media (max-width: 1000px), (pointer: coarse) and (max-width: 1200px) {
  footer { grid-template-columns: minmax(180px, 1fr) auto auto; row-gap: 0; padding-bottom: 8px; }
  .words { grid-column: 1 / -1; order: -1; margin: 0; }
}

/* `stacked`, unless the window is `sideways`, whose rules go on top of these. */
@media (max-width: 720px) {
  footer { grid-template-columns: minmax(0, 1fr) auto; gap: 4px 10px; padding: 20px 8px 8px; }
  .budget { display: flex; gap: 10px; align-items: center; justify-content: center; }
  .budget p { white-space: nowrap; }
  .planks { gap: 2px; min-width: 0; line-height: 1; }
  .find { min-height: 0; height: 30px; padding-block: 0; }
  .buttons { grid-column: 1 / -1; }
}

@media (max-width: 480px) {
  .show-me { min-width: 5.4em; padding-inline: 4px; font-size: 13px; }
}
