.panel { height: 100%; padding: 11px 16px 16px; overflow-y: auto; background: var(--background) }
.panel [role="tabpanel"] { padding-top: 14px }
.panel .stack { --gap: 12px }

.depth { gap: 0; font-weight: 400 }

.verdict h2 { margin: 0; font-size: 22px }
.verdict p { margin: 2px 0 0; font-size: 13px }
.verdict p:not(.warning) { color: var(--muted-foreground) }

.verdict.all-clear {
  padding: 22px 16px;
  border-radius: 12px;
  background: var(--success-soft);
  text-align: center;
}

.verdict.all-clear svg { width: 44px; height: 44px; margin: 0 auto 6px; color: var(--success) }

.problem {
  overflow: hidden;
  border: 1px solid var(--border);
  border-radius: 12px;
  background: var(--card);
}

.finding {
  display: grid;
  justify-content: stretch;
  gap: 3px;
  width: 100%;
  padding: 10px 12px;
  border-radius: 0;
  outline-offset: -2px;
  line-height: 1.3;
  text-align: start;
  white-space: normal;
  overflow-wrap: anywhere;
}

.finding:hover { background: var(--muted) }
.finding[aria-current="true"] { background: var(--destructive-soft) }
.problem:has([aria-current="true"]) { border-color: var(--alarm) }
.finding .kind { color: var(--destructive); font-size: 12px; font-weight: 600 }

.finding .length {
  display: flex;
  align-items: center;
  gap: 4px;
  color: var(--primary-text);
  font-size: 12px;
}

.finding .length svg { width: 10px; height: 10px; fill: currentColor }

.advice { display: grid; gap: 2px; padding: 8px 8px 4px }

.advice button {
  justify-content: start;
  height: auto;
  padding-block: 5px;
  text-align: start;
  white-space: normal;
  overflow-wrap: anywhere;
}

.advice .repair { color: var(--primary-text); font-weight: 600 }

.problem details { margin: 0; padding: 0; border: 0; border-top: 1px solid var(--border) }
.problem summary { margin: 0; padding: 7px 12px; color: var(--muted-foreground); font-size: 13px }
.problem details .kind { display: none }
.problem details strong { font-size: 13px; font-weight: 400 }

.gaps {
  padding: 10px 12px;
  border-radius: 12px;
  background: var(--warning-soft);
  font-size: 13px;
  overflow-wrap: anywhere;
}

.gaps h3 {
  display: flex;
  align-items: center;
  gap: 6px;
  margin: 0;
  color: var(--warning);
  font-size: 13px;
}

.gaps ul { margin: 4px 0 0; padding-left: 18px }

.editor header { display: flex; align-items: center; gap: 4px }
.editor h2 { margin: 0 auto 0 0; font-size: 18px }
.editor label { grid-template-columns: minmax(0, 1fr); overflow-wrap: anywhere }
.editor select { width: 100% }
.editor .nested { margin-left: 14px; padding-left: 14px; border-left: 2px solid var(--border) }

.pair { display: grid; grid-template-columns: repeat(2, minmax(0, 1fr)); gap: 8px }

.field-and-button {
  display: grid;
  grid-template-columns: minmax(0, 1fr) auto;
  align-items: end;
  gap: 8px;
}

.option { display: flex; align-items: start; gap: 10px; width: auto; cursor: pointer }
.option input { flex: none; margin-top: 2px }

.option b {
  display: flex;
  align-items: center;
  gap: 5px;
  color: var(--move, inherit);
  font-weight: 600;
}

.option small {
  display: block;
  color: var(--muted-foreground);
  font-size: 12px;
  font-weight: 400;
  line-height: 1.3;
}

.moves { display: grid; gap: 4px }
.moves .option { padding: 6px 10px; border: 1px solid var(--border); border-radius: 10px }

.moves .option:has(:checked) {
  border-color: var(--move);
  background: color-mix(in srgb, var(--move) 9%, transparent);
}
