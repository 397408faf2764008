@import "stet/look";
@palette { color: #ffcf5c; gray: cool }

:root { --line: #9beaff; --hunt: #6cf593; --gold: #ffcf5c; --dim: #a5accf; }
html, body { height: 100%; overflow: hidden; background: #0d0f1c; }
.stage, canvas { position: fixed; inset: 0; width: 100%; height: 100%; }
.no-gpu { position: fixed; inset: 0; display: grid; place-content: center; }
.stage { touch-action: none; user-select: none; }
.stage.on-width { cursor: grab; }
.stage.on-place { cursor: crosshair; }
.stage.carrying { cursor: grabbing; }

dialog { width: min(44rem, 100vw - 2rem); background: #12152a; }
.segmented { background: #1c203a; }
