@import "stet/look";
@palette { color: #ffcf5c; gray: cool }

:root { --line: #9beaff; --hunt: #6cf593; --gold: #ffcf5c; --dim: #a5accf; }
html, body { height: 100%; overflow: hidden; background: #0d0f1c; }
.stage, canvas { position: fixed; inset: 0; width: 100%; height: 100%; }
.no-gpu { position: fixed; inset: 0; display: grid; place-content: center; }
.stage { touch-action: none; user-select: none; }
.stage.on-width { cursor: grab; }
.stage.on-place { cursor: crosshair; }
.stage.carrying { cursor: grabbing; }

dialog { width: min(44rem, 100vw - 2rem); background: #12152a; }
.segmented { background: #1c203a; }

/* The panels' `sideways` and `tight_sideways` layouts, which lens.stet picks by the same query. Each rule begins with main, so that it outranks the panel's own sheet. */
@media (min-width: 560px) and (max-width: 720px) and (orientation: landscape),
  (min-width: 721px) and (max-width: 839px) and (max-height: 500px),
  (min-width: 721px) and (max-height: 359px) {
  /* The scoreboard has room for two low rows, and none for the title. */
  main > header { grid-template-columns: max-content minmax(0, 1fr); gap: 0 8px; min-height: 50px; padding: 1px 8px 0; background: linear-gradient(#070813f2 80%, transparent); }
  main h1 { position: absolute; clip-path: inset(50%); }
  main .towns [role="tablist"] { gap: 0 10px; }
  main .towns [role="tab"] { height: 24px; }
  main .attendance { display: grid; gap: 0; justify-content: end; text-align: right; }
  main .attendance, main .caption { font-size: 11px; line-height: 12px; }
  main progress { display: none; }

  main .sum { grid-area: 2 / 1 / auto / -1; display: flex; gap: 10px; align-items: center; justify-content: center; min-height: 24px; }
  main .sum .caption { flex: 1 1 0; min-width: 130px; max-width: max-content; }
  main .equation { font-size: 13px; }
  main .equation.long { gap: 0 0.05em; }
  main .equation strong { font-size: 22px; line-height: 1; }
  main .goal, main .ties, main .flow-rate { display: inline-block; margin-left: 4px; padding: 0 5px; line-height: 10px; }

  /* The toolbar has room for the buttons, and two close lines of remark. */
  main > footer { grid-template-columns: minmax(150px, 1fr) auto auto; gap: 0 4px; min-height: 70px; padding: 0 8px 2px; background: linear-gradient(transparent, #070813f2 14px); }
  main .words { grid-column: 1 / -1; order: -1; align-content: center; min-height: 20px; margin: 0; }
  main .remark { font-size: 12px; line-height: 1; }
  main .budget { display: block; min-width: 0; font-size: 12px; }
  main .find { height: 32px; }
  main .show-me { min-width: 5.4em; padding-inline: 8px; font-size: 13px; }
  main .buttons { grid-column: auto; }
}
