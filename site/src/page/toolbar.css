footer { position: fixed; inset: auto 0 0; display: grid; grid-template-columns: auto 1fr auto; gap: 6px 24px; align-items: center; padding: 30px 22px 14px; background: linear-gradient(transparent, #070813f2 50%); pointer-events: none; }
p { margin: 0; }

.budget { min-width: 180px; color: var(--dim); font-size: 13px; }
.budget b { color: var(--gold); }
.planks { display: flex; gap: 4px; align-items: center; height: 26px; }
.planks i { width: 8px; height: 22px; border-radius: 3px; background: var(--gold); box-shadow: 0 0 10px #ffb83080; }

.words { display: grid; gap: 3px; line-height: 1.3; text-align: center; text-wrap: balance; }
.hint { color: var(--dim); font-size: 12px; }
.remark { color: #f1f3ff; font-size: 15px; }
.remark.refusal { color: #ff9ca7; }
.buttons { display: flex; gap: 6px; align-items: center; justify-content: center; pointer-events: auto; }
.show-me { min-width: 6.2em; }

@media (max-width: 1100px) {
  footer { gap: 6px 12px; padding-inline: 14px; }
  .remark { font-size: 13px; }
  .buttons { gap: 2px; }
}

@media (max-width: 900px), (max-height: 500px) {
  .hint { display: none; }
}

@media (max-width: 720px) {
  footer { grid-template-columns: minmax(0, 1fr); padding: 20px 8px 8px; }
  .words { order: -1; }
  .budget { display: flex; gap: 10px; align-items: center; justify-content: center; }
}

@media (min-width: 560px) and (max-width: 720px) and (orientation: landscape) {
  footer { grid-template-columns: minmax(0, 1fr) auto; row-gap: 0; padding-bottom: 4px; }
  .words { grid-column: 1 / -1; }
  .budget { display: block; }
}
