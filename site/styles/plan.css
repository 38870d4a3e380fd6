/* The day and night views. Each keeps its own light, whatever the device prefers. */
.view {
  display: flex;
  flex-direction: column;
  gap: 0.6rem;
  padding: 0.75rem 0.9rem 1rem;
  border-radius: 16px;
  color: var(--foreground);

  h2 {
    display: flex;
    align-items: center;
    gap: 0.5rem;
    margin: 0;
    font: 600 1.4rem var(--font-heading);
  }

  h2 svg { color: var(--glow) }
}

.view.is-held { min-height: var(--held-height) }

.day {
  --glow: #d58a12;
  --body: #fffdf8;
  --outline: #8d7f6c;
  --glass: #bcdbe4;
  --floor: #efe2cb;
  --timber: #cfab79;
  --boards: #e0c69d;
  --unit: #d9d5cb;
  --faint: #6f6353;
  --well: #ffffff99;
  background: linear-gradient(#fdeec6, #fffaf0 22rem);
  box-shadow: inset 0 0 0 1px #ecdcb8;
}

.night {
  --glow: #f4e3a1;
  --body: #313c5e;
  --outline: #7f8cb5;
  --glass: #5b7299;
  --floor: #262e4b;
  --timber: #6d5f58;
  --boards: #51484d;
  --unit: #414b6b;
  --faint: #b4bedd;
  --well: #ffffff12;
  background: linear-gradient(#131a33, #1f2848 22rem);
}

.plan {
  width: 100%;
  flex: none;
  overflow: visible;
  user-select: none;

  * { vector-effect: non-scaling-stroke }
}

.caption {
  text-anchor: middle;
  dominant-baseline: central;
  pointer-events: none;
}

.faint { fill: var(--faint) }
.wheel { fill: light-dark(#4b453f, #090d1c) }
.shell-line { fill: var(--body); stroke: var(--outline); stroke-width: 1.5 }
.windscreen { fill: var(--glass) }
.floor { fill: var(--floor); stroke: var(--outline) }
.plank { stroke: var(--outline); opacity: 0.18 }
.platform { fill: var(--boards); stroke: var(--outline) }
.fixture { stroke: var(--outline) }
.fixture.seat { fill: var(--timber) }
.fixture.backrest { fill: color-mix(in oklab, var(--timber), black 14%) }
.fixture.cupboard { fill: var(--unit) }

.cushion {
  outline: none;

  .cover { fill: var(--cloth); stroke: color-mix(in oklab, var(--cloth), black 38%) }
  .stitches { fill: none; stroke: #fff; stroke-dasharray: 4 3; opacity: 0.6 }
  text { fill: var(--ink) }
  .name { font-weight: 600 }
}

.cushion.standing .cover { filter: drop-shadow(0 0 18px #0007) }

.marks { pointer-events: none }
.mark.gap { fill: #e5322699; stroke: #ff4b3e; stroke-width: 2 }
.mark.step { fill: #ffffff30; stroke: #ffb020; stroke-width: 2.5; stroke-dasharray: 7 4 }
.mark.misfit { fill: #e5322655; stroke: #e53226; stroke-width: 2; stroke-dasharray: 4 3 }
.mark.join { stroke: #e01b3c; stroke-width: 5; stroke-linecap: round }
.tag text { font-weight: 700 }
.tag.gap { rect { fill: #c92318 } text { fill: #fff } }
.tag.step { rect { fill: #ffb020 } text { fill: var(--ink) } }

.checks { display: grid; gap: 0.7rem }

.check {
  display: grid;
  gap: 0.25rem;

  h3 {
    display: flex;
    align-items: center;
    gap: 0.45rem;
    margin: 0;
    font: 600 1rem var(--font-sans);
  }

  p { margin: 0; font-size: 0.93rem }
  .note, .finding { padding-inline-start: 1.5rem }
  .note { color: var(--faint) }
}

.check.good h3 { color: var(--good) }
.check.bad h3 { color: var(--bad) }

.board { display: grid; gap: 0.5rem; outline: none }
.plan { touch-action: none }
.cushion { cursor: grab }
.selection { fill: none; stroke: light-dark(#12403b, #fff); stroke-width: 2.5; pointer-events: none }
.reach { fill: transparent }
.knob { fill: #fff; stroke: #12403b; stroke-width: 2 }
[data-handle=left], [data-handle=right] { cursor: ew-resize }
[data-handle=top], [data-handle=bottom] { cursor: ns-resize }
[data-handle=top_left], [data-handle=bottom_right] { cursor: nwse-resize }
[data-handle=top_right], [data-handle=bottom_left] { cursor: nesw-resize }

.figure { fill: #1b234614; stroke: #1b2346; stroke-opacity: 0.3; pointer-events: none }
.hips { fill: none; stroke: #1b2346; stroke-dasharray: 3 3; opacity: 0.55; pointer-events: none }
.hips.on-join { fill: #e01b3c22; stroke: #b80f2b; stroke-width: 1.5; opacity: 1 }
.sleeper.selected .figure { fill: #1b234633; stroke-opacity: 0.8 }

.head {
  cursor: grab;
  outline: none;

  rect { fill: #27305a; stroke: #fff }
  text { fill: #fff; font-weight: 600 }
}

.sleeper.selected .head rect { stroke-width: 3 }

.has-tool { .plan { cursor: crosshair } .plan *, .locker { pointer-events: none } }

.cut {
  line { stroke: var(--ink); stroke-width: 2.5; stroke-dasharray: 6 4 }
  rect { fill: var(--ink); stroke: #fff }
  text { fill: #fff; font-weight: 700 }
}

.advice { margin: 0; color: var(--faint) }
.bed-outline { fill: none; stroke: var(--glow); stroke-width: 2; stroke-dasharray: 6 5 }
.night .bed-outline { fill: #f4e3a118; stroke-dasharray: none }

.fitting {
  cursor: grab;
  outline: none;

  rect { fill: transparent }
  text { fill: light-dark(#1d1610, #fff) }
  .name { font-weight: 600 }
}

.checks { outline: none }
.finding { display: flex; flex-wrap: wrap; align-items: center; gap: 0.2rem 0.6rem }

.mend {
  height: auto;
  border: 1px solid color-mix(in oklab, var(--glow), transparent 45%);
  background: var(--well);
  text-align: start;
  white-space: normal;

  svg { color: var(--glow) }
}

.mend:hover { border-color: var(--glow) }
