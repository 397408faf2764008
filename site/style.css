@import "stet/look";
@palette { color: #4fdcff; gray: cool }

html, body { height: 100%; overflow: hidden; background: #0d0f1c; }
canvas { position: fixed; inset: 0; width: 100%; height: 100%; }
.no-gpu { position: fixed; inset: 0; display: grid; place-content: center; }
