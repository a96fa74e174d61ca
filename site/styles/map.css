.map-pane {
  display: flex;
  flex-direction: column;
  height: 100%;
  background: var(--canvas);
}

.map-tools {
  position: relative;
  display: flex;
  align-items: center;
  gap: 12px;
  height: 49px;
  padding: 0 130px 0 12px;
  border-bottom: 1px solid var(--border);
  background: var(--background);
}

.map-tools button { flex: none }

.map-tools p {
  max-height: 2.6em;
  margin: 0;
  overflow: hidden;
  color: var(--muted-foreground);
  font-size: 12.5px;
  line-height: 1.3;
}

.blank-map {
  position: absolute;
  inset: 45% 24px auto;
  color: var(--muted-foreground);
  font-size: 16px;
  text-align: center;
}

#map {
  position: relative;
  flex: 1;
  overflow: clip;
  background: radial-gradient(light-dark(#cfd7e6, #252c3a) 1px, transparent 1.2px) 0 0 / 20px 20px;
  cursor: grab;
  touch-action: none;
  user-select: none;
}

#map:focus-visible { outline-offset: -2px }

.world { position: absolute; transform-origin: 0 0 }

.arrow .stroke {
  position: absolute;
  width: 1px;
  max-width: none;
  height: 1px;
  overflow: visible;
  pointer-events: none;
}

.arrow .line { fill: none; stroke: var(--move); stroke-width: 1.75 }
.arrow .head { fill: var(--move); stroke: var(--move); stroke-width: 2; stroke-linejoin: round }
.arrow.move-replace .line { stroke-dasharray: 7 4 }
.arrow.move-dialog .line { stroke-dasharray: 2 3 }
.arrow.move-clear .line { stroke-width: 3 }
.arrow.move-return_to .line { stroke-dasharray: 12 3 2 3 }
.arrow.move-unwind .line { stroke-width: 5; stroke-dasharray: 1.5 3 }

.arrow .glow {
  fill: none;
  stroke: transparent;
  stroke-width: 12;
  stroke-linecap: round;
  transition: stroke 0.3s;
}

.arrow.walked .glow { stroke: light-dark(#ffd53d99, #ffd53d40) }
.arrow.loose { --move: var(--primary) }
.arrow.back { --move: var(--primary-text); pointer-events: none }
.arrow.back.at-fault { --move: var(--destructive) }
.arrow.back .line { stroke-width: 3; stroke-dasharray: 1 7; stroke-linecap: round }

.screen-card { position: absolute; display: grid; translate: -50% -50% }

/* A long name takes its room from the sketch, and only then makes the card taller. The padding
   under it is for the ⊕ and the step's number. */
.screen-card .face {
  display: grid;
  grid-template: minmax(8px, 1fr) auto / minmax(0, 1fr);
  gap: 6px;
  width: 100%;
  height: 100%;
  padding: 7px 7px 19px;
  border: 1.5px solid light-dark(#c9d2e3, #384155);
  border-radius: 14px;
  background: var(--card);
  box-shadow: var(--lift);
  transition: border-color 0.2s, box-shadow 0.2s;
}

.screen-card.showing .face { border-color: var(--primary); box-shadow: 0 0 0 5px #ffd53dbb }
.screen-card.at-fault .face { border-color: var(--alarm); box-shadow: 0 0 0 5px #d92d3a44 }

.screen-card .alarm {
  position: absolute;
  top: -9px;
  right: -8px;
  background: var(--alarm);
  color: white;
  font-size: 14px;
}

/* They wrap downward, clear of the name and the ⊕. */
.step-numbers {
  position: absolute;
  inset: calc(100% - 14px) 18px auto -6px;
  display: flex;
  flex-wrap: wrap;
  gap: 2px;
  pointer-events: none;
}

.screen-card .sketch {
  contain: size;
  width: 100%;
  height: 100%;
  border-radius: 8px;
  background: var(--selected);
  fill: none;
  stroke: light-dark(#8eaae4, #5b7cc2);
  stroke-width: 3.5;
  stroke-linecap: round;
  stroke-linejoin: round;
}

.screen-card .name {
  margin-inline: -5px;
  font-size: 14px;
  font-weight: 600;
  line-height: 1.15;
  text-align: center;
  white-space: normal;
  overflow-wrap: anywhere;
}

.screen-card .name.long { font-size: 12px }

.handle {
  position: absolute;
  right: -11px;
  bottom: -8px;
  z-index: 2;
  display: grid;
  place-items: center;
  width: 26px;
  height: 26px;
  border: 1.5px solid var(--border);
  border-radius: 50%;
  background: var(--card);
  color: var(--muted-foreground);
  cursor: crosshair;
}

.screen-card:hover .handle {
  border-color: var(--primary);
  background: var(--primary);
  color: var(--primary-foreground);
}

.first-screen {
  padding: 0 7px;
  border-radius: 11px;
  background: var(--foreground);
  color: var(--background);
  font-size: 11px;
  font-weight: 700;
  line-height: 22px;
}

.marks { position: absolute; top: -9px; left: -8px; display: flex; gap: 2px; pointer-events: none }

.arrow-label {
  z-index: 1;
  position: absolute;
  display: grid;
  justify-items: center;
  gap: 0;
  width: max-content;
  padding: 3px 7px;
  border: 1px solid color-mix(in srgb, var(--move) 45%, transparent);
  border-radius: 9px;
  background: var(--card);
  color: var(--move);
  font-size: 13px;
  font-weight: 600;
  line-height: 1.15;
  translate: -50% -50%;
}

.arrow-label .step-number { position: absolute; top: -13px; left: -11px }
.arrow-label .words { display: flex; align-items: center; gap: 4px }

.arrow-label .words span {
  max-width: 110px;
  overflow: hidden;
  text-overflow: ellipsis;
  white-space: nowrap;
}

.arrow-label svg { width: 13px; height: 13px }
.arrow-label small { color: var(--muted-foreground); font-size: 11.5px; font-weight: 400 }

.arrow-label :is(.anywhere, .unwinding) {
  max-width: 110px;
  color: inherit;
  text-align: center;
  white-space: normal;
  overflow-wrap: anywhere;
}

#map [aria-pressed="true"] { outline: 3px solid var(--primary); outline-offset: 1px }

.legend {
  display: flex;
  flex-wrap: wrap;
  justify-content: center;
  gap: 2px 10px;
  margin: 0;
  padding: 6px 4px;
  border-top: 1px solid var(--border);
  background: var(--background);
  font-size: 12px;
  list-style: none;
}

.legend li {
  display: flex;
  align-items: center;
  gap: 4px;
  margin: 0;
  color: var(--move, var(--muted-foreground));
}

.legend .mark { scale: 0.82 }
