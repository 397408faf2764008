.labels { position: absolute; inset: 0; isolation: isolate; pointer-events: none; }
.labels > * { position: absolute; display: block; min-height: 0; pointer-events: none; translate: -50% -50%; white-space: nowrap; font: inherit; line-height: 1; }

.walkway { z-index: 2; padding: 0.25em 0.5em; border: 1px solid #3b4266; border-radius: 1em; background: #0b0d1ce6; color: #f1f3ff; font-weight: 650; }
.walkway small { color: #a5accf; font-size: 0.9em; font-weight: 400; }
.walkway.full { border-color: #9aa3d4; }
.walkway.marked { width: 1.7em; padding: 0.35em 0; border: 0; background: var(--line); color: #03141d; font-size: 1.25em; font-weight: 800; text-align: center; box-shadow: 0 0 0 2px #03141d, 0 0 14px 3px #35c9ff; }
.walkway.counted { border-color: var(--hunt); background: var(--hunt); color: #03141d; font-weight: 800; box-shadow: 0 0 0 1px #03141d, 0 0 12px 2px #1fd65a; }
.walkway.counted small { color: inherit; }

/* A walkway that crosses the student's line backward adds nothing to it, and says so. */
.walkway.backward { border: 1px dashed var(--hunt); }
.walkway.backward::after { content: "+0"; position: absolute; right: 0; bottom: 85%; padding: 0 0.2em; border-radius: 0.4em; background: #0b0d1c; color: var(--hunt); font-size: 0.85em; }

.place { color: #a5accf; font-size: 0.8em; letter-spacing: 0.08em; text-transform: uppercase; text-shadow: 0 0 3px #000, 0 0 3px #000, 0 0 6px #000, 0 0 6px #000; }
.place.station { color: #fff; font-weight: 650; }
.place.behind { color: var(--hunt); font-weight: 650; }

/* The stadium speaks for itself, and a phone may have no room for a name. */
.place.unnamed:not(:focus-visible) { opacity: 0; }
.place.unnamed:focus-visible { z-index: 3; }

/* A tag is opaque, so that it can be read over a jam. It lies over the strings and the names, and under the walkways' labels. */
.tag, .string { --tint: #f1f3ff; }
.cut-off { --tint: #ff8e9b; }
.tag { z-index: 1; align-content: center; margin: 0; border: 1px solid var(--tint); border-radius: 0.3em; background: #0b0d1c; color: var(--tint); text-align: center; white-space: normal; }
.tag b { display: inline-block; width: 100%; font-variant-numeric: tabular-nums; }
.string { inset: 0; width: 100%; height: 100%; translate: none; }
.string line { stroke: var(--tint); stroke-width: 1.5; }
.string circle { fill: var(--tint); stroke: #0b0d1c; }
