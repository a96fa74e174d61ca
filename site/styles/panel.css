.panel { height: 100%; padding: 8px 16px 16px; overflow-y: auto; background: var(--background) }
.panel .stack { --gap: 12px }

.depth { gap: 0; font-weight: 400 }

.verdict h2 { margin: 0; font-size: 22px }
.verdict p { margin: 2px 0 0; font-size: 13px }
.verdict p:not(.warning) { color: var(--muted-foreground) }
.verdict.all-clear { padding: 22px 16px; border-radius: 12px; background: var(--success-soft); text-align: center }
.verdict.all-clear svg { width: 44px; height: 44px; margin: 0 auto 6px; color: var(--success) }

.problem { overflow: hidden; border: 1px solid var(--border); border-radius: 12px; background: var(--card) }

.finding {
  display: grid;
  justify-content: stretch;
  gap: 3px;
  width: 100%;
  padding: 10px 12px;
  border-radius: 0;
  outline-offset: -2px;
  line-height: 1.3;
  text-align: start;
  white-space: normal;
  overflow-wrap: anywhere;
}

.finding:hover { background: var(--muted) }
.finding[aria-current="true"] { background: var(--destructive-soft) }
.problem:has([aria-current="true"]) { border-color: var(--alarm) }
.finding .kind { color: var(--destructive); font-size: 12px; font-weight: 600 }
.finding .length { display: flex; align-items: center; gap: 4px; color: var(--primary-text); font-size: 12px }
.finding .length svg { width: 10px; height: 10px; fill: currentColor }

.problem details { margin: 0; padding: 0; border: 0; border-top: 1px solid var(--border) }
.problem summary { margin: 0; padding: 7px 12px; color: var(--muted-foreground); font-size: 13px }
.problem details .kind { display: none }
.problem details strong { font-size: 13px; font-weight: 400 }

.gaps { padding: 10px 12px; border-radius: 12px; background: var(--warning-soft); font-size: 13px; overflow-wrap: anywhere }
.gaps h3 { display: flex; align-items: center; gap: 6px; margin: 0; color: var(--warning); font-size: 13px }
.gaps ul { margin: 4px 0 0; padding-left: 18px }
