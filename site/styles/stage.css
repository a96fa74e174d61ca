.stage {
  display: flex;
  flex-direction: column;
  gap: 12px;
  height: 100%;
  padding: 18px 16px 12px;
  overflow-y: auto;
  background: var(--background);
}

#devices {
  scroll-margin: 16px 0 110px;
  display: grid;
  grid-template-columns: 212px minmax(0, 190px);
  justify-content: center;
  gap: 16px;
}

.history { display: flex; flex-direction: column; gap: 6px; height: 420px }
.history h3 { margin: 0; font-size: 14px }
.history .badge { align-self: start }
.history > p { margin: auto 0 0; font-size: 13px }

.history > small {
  padding-top: 5px;
  border-top: 3px solid var(--foreground);
  font-size: 11px;
  text-align: center;
}

.history ol {
  display: grid;
  gap: 4px;
  margin: auto 0 0;
  padding: 0;
  overflow-y: auto;
  list-style: none;
}

.history li {
  display: grid;
  margin: 0;
  padding: 8px 10px;
  border: 1.5px solid var(--border);
  border-radius: 9px;
  background: var(--muted);
  font-size: 13px;
  line-height: 1.2;
  overflow-wrap: anywhere;
  animation: drop 0.3s;
}

.history li small { color: inherit; font-size: 11.5px }
.history li:first-child { border-color: var(--primary); background: var(--selected) }
.history li.move-dialog { margin-inline: 10px; border-color: var(--move); border-style: dotted }

.history li.hazard {
  border-color: var(--alarm);
  background: var(--destructive-soft);
  color: var(--destructive);
}

.history li.hazard:first-child { background: var(--alarm); color: white }

.outcome {
  flex: none;
  padding: 8px 10px;
  border-radius: 10px;
  background: var(--muted);
  color: var(--muted-foreground);
  font-size: 13px;
}

.outcome p { display: flex; align-items: center; justify-content: center; gap: 6px; margin: 0 }
.outcome.at-risk { background: var(--warning-soft); color: var(--warning); font-weight: 600 }
.outcome.at-fault { background: var(--alarm); color: white; font-weight: 700 }

.transport { display: flex; align-items: center; gap: 4px }
.transport h3 { margin: 0 auto 0 0; font-size: 14px }
.transport .primary { min-width: 78px }

#steps {
  flex: 0 1 auto;
  min-height: 112px;
  margin: -4px 0 0;
  padding: 0;
  overflow-y: auto;
  list-style: none;
}

#steps li { margin: 0 }

#steps button {
  display: grid;
  grid-template-columns: auto minmax(0, 1fr) fit-content(45%);
  align-items: center;
  gap: 0 8px;
  width: 100%;
  min-height: 28px;
  padding: 2px 8px 2px 4px;
  border-radius: 8px;
  outline-offset: -2px;
  font-size: 13px;
  white-space: normal;
}

#steps button:hover { background: var(--muted) }
#steps button[aria-current="step"] { background: var(--selected); font-weight: 600 }
#steps .action { text-align: start; overflow-wrap: anywhere }

#steps .missing {
  grid-column: 2 / -1;
  color: var(--warning);
  font-size: 12px;
  text-align: start;
  overflow-wrap: anywhere;
}

#steps small { color: var(--muted-foreground); text-align: end; overflow-wrap: anywhere }
#steps .ahead .step-number { background: var(--secondary); color: var(--muted-foreground) }
#steps .at-fault :is(.action, small) { color: var(--destructive) }

.cut-short { margin: 0; color: var(--muted-foreground); font-size: 13px }
