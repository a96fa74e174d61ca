@import "stet/look";
@import "./styles/map.css";
@import "./styles/panel.css";
@import "./styles/handset.css";
@import "./styles/stage.css";

@palette { color: #1d5bd8 }

:root {
  --font-size: 14px;
  --navy: #10214b;
  --sun: #ffd53d;
  --alarm: #d92d3a;
  --canvas: light-dark(#f2f5fa, #0f131b);
  --lift: 0 1px 2px #10214b1a, 0 4px 12px #10214b14;
}

/* Each kind of arrow has one color, wherever it appears. */
.move-stack { --move: light-dark(#55637d, #a3b0c8) }
.move-replace { --move: light-dark(#08788a, #4fc9dc) }
.move-dialog { --move: light-dark(#7d45cf, #bd9af7) }
.move-clear { --move: light-dark(#a35c00, #f2b24c) }
.move-return_to { --move: light-dark(#1f7a3a, #6fd18c) }
.move-unwind { --move: light-dark(#b0267f, #f08fcb) }

/* Toasts keep to the left, clear of the phone and its taps. */
.toasts { --toasts-inset: auto auto 1rem 1rem }

.app {
  display: grid;
  grid-template: auto minmax(0, 1fr) / minmax(0, 1fr);
  height: 100dvh;
}

.top-bar {
  display: flex;
  align-items: center;
  gap: 6px;
  padding: 8px 16px;
  background: var(--navy);
  color: white;
}

.top-bar h1 {
  display: flex;
  align-items: center;
  gap: 10px;
  margin: 0 12px 0 0;
  font-size: 16px;
  white-space: nowrap;
}

.map-name {
  flex: 1;
  min-width: 0;
  margin: 0;
  overflow: hidden;
  color: #b9c7e8;
  text-overflow: ellipsis;
  white-space: nowrap;
}

.logo {
  display: grid;
  place-items: center;
  width: 30px;
  height: 30px;
  border-radius: 8px;
  background: var(--sun);
  color: var(--navy);
}

.mark {
  display: inline-grid;
  flex: none;
  place-items: center;
  width: 22px;
  height: 22px;
  border-radius: 50%;
  font-size: 11px;
  font-weight: 700;
  line-height: 1;
}

.mark svg { width: 12px; height: 12px }
.mark.private { background: light-dark(var(--navy), #3f5a9e); color: white }
.mark.once { background: var(--sun); color: var(--navy) }
.mark.notified { background: #0b8457; color: white }

.step-number {
  flex: none;
  min-width: 20px;
  padding: 0 5px;
  border-radius: 10px;
  background: #1d5bd8;
  color: white;
  font-size: 11.5px;
  font-weight: 700;
  line-height: 20px;
  text-align: center;
}

.at-fault .step-number { background: var(--alarm) }

.help { width: min(600px, 100vw - 32px) }
.help h2 { outline: none }

.help .pair p {
  margin: 0;
  padding: 8px 10px;
  border-radius: 10px;
  background: var(--muted);
  font-size: 13px;
}

.help .pair b { display: flex; align-items: center; gap: 5px; color: var(--move) }

/* In a narrow window the three panes become one column, which scrolls. */
.one-column { height: 100%; overflow-y: auto }

.one-column :is(.panel, .stage) {
  max-width: 560px;
  height: auto;
  margin-inline: auto;
  overflow: visible;
}

.one-column .map-pane { height: 66dvh }

@media (width < 700px) {
  .top-bar { flex-wrap: wrap; gap: 2px }
  .top-bar h1 { width: 100% }
  .map-tools p { display: none }
}
