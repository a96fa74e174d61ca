.handset {
  display: grid;
  grid-template: 28px minmax(0, 1fr) 36px / minmax(0, 1fr);
  height: 420px;
  overflow: hidden;
  border: 7px solid #141925;
  border-radius: 34px;
  outline: none;
  background: white;
  box-shadow: 0 0 0 1.5px #5a6378, 0 14px 30px #10214b30;
  color: var(--navy);
  font-size: 12px;
  transition: box-shadow 0.3s;
}

.handset.at-fault {
  box-shadow: 0 0 0 3px var(--alarm), 0 8px 34px #d92d3a66;
  animation: shake 0.4s;
}

.status-bar {
  position: relative;
  display: flex;
  align-items: center;
  justify-content: space-between;
  padding: 0 10px 0 18px;
  font-weight: 700;
}

.status-bar::before {
  position: absolute;
  inset: 7px 36%;
  border-radius: 9px;
  background: #141925;
  content: "";
}

.status-bar button {
  display: flex;
  align-items: center;
  gap: 3px;
  width: auto;
  padding: 4px 8px;
  font-weight: 700;
}

.glass { position: relative; overflow: hidden }

.app-screen {
  display: flex;
  flex-direction: column;
  gap: 8px;
  height: 100%;
  padding: 8px 12px 10px;
  animation: arrive 0.25s;
}

.app-screen h3 {
  flex: none;
  max-height: 2.6em;
  margin: 0;
  overflow: hidden;
  font-size: 17px;
  line-height: 1.3;
  overflow-wrap: anywhere;
}

/* Each button is as high as its label needs, and the list scrolls once they don't all fit. */
.app-buttons {
  display: grid;
  grid-auto-rows: max-content;
  gap: 5px;
  margin: -5px;
  padding: 5px;
  overflow-y: auto;
}

.tap {
  position: relative;
  display: flex;
  align-items: center;
  justify-content: center;
  gap: 5px;
  font-size: 12px;
  font-weight: 600;
  white-space: normal;
  overflow-wrap: anywhere;
}

.app-buttons .tap { padding: 6px 8px; border-radius: 9px; background: #e6eefc; color: #1447ad }
.app-buttons .tap:first-child { background: #1d5bd8; color: white }
.tap:hover:enabled { filter: brightness(0.94) }

/* A fingertip rests on whatever the replay will tap next. */
.tap.next::after {
  position: absolute;
  top: calc(50% - 9px);
  right: 6px;
  width: 18px;
  height: 18px;
  border: 2px solid var(--navy);
  border-radius: 50%;
  background: var(--sun);
  content: "";
  animation: press 1s;
}

.navigation-bar .next::after { right: -4px }
.shade .next::after { top: auto; bottom: -8px }

.scrim {
  position: absolute;
  inset: 0;
  display: flex;
  flex-direction: column;
  justify-content: end;
  padding: 8px;
  background: #10214b80;
}

.scrim .app-screen {
  height: auto;
  max-height: 85%;
  border-radius: 16px;
  background: white;
  animation: drop 0.25s;
}

.wallpaper {
  display: grid;
  place-items: end center;
  height: 100%;
  padding-bottom: 36px;
  background: linear-gradient(#2468e0, #8fc0fb 58%, #ffdf5e 58.2%, #f2b722);
}

.wallpaper .tap { flex-direction: column; width: auto; padding: 6px; border-radius: 14px }

.wallpaper .logo {
  width: 48px;
  height: 48px;
  border-radius: 13px;
  background: var(--navy);
  color: var(--sun);
  font-size: 26px;
}

.shade {
  position: absolute;
  inset: 0 0 auto;
  display: grid;
  gap: 5px;
  max-height: 60%;
  overflow-y: auto;
}

.shade:has(.tap) { padding: 8px 8px 14px }

.shade .tap {
  justify-content: start;
  padding: 10px;
  border-radius: 12px;
  background: white;
  box-shadow: 0 2px 10px #10214b55;
  text-align: start;
  animation: drop 0.25s;
}

.navigation-bar { display: grid; place-items: center; border-top: 1px solid #e5e9f1 }

.navigation-bar .tap {
  width: auto;
  padding: 3px 22px 3px 16px;
  border-radius: 20px;
  background: #eef1f6;
}

.mockup { flex: 1 1 0; overflow: hidden }

/* The made-up contents give up all their room before a dialog's buttons lose any. */
.scrim .mockup { flex: 1 100000 auto }

.mockup p { margin: 0 }

.mockup .figure {
  padding: 8px 0;
  font-size: 28px;
  font-weight: 700;
  line-height: 1.1;
  text-align: center;
}

.mockup .typed { margin-top: 36px; border-bottom: 2px solid #1d5bd8 }

.line-item {
  display: flex;
  justify-content: space-between;
  padding: 7px 0;
  border-bottom: 1px solid #eef1f6;
}

.line-item span { color: #5b6781 }

.plastic {
  display: grid;
  gap: 14px;
  padding: 10px 12px;
  border-radius: 12px;
  background: linear-gradient(125deg, var(--navy), #2468e0);
  color: white;
}

.plastic small { color: var(--sun) }
.plastic b { font-size: 20px }

.keypad {
  display: grid;
  grid-template-columns: repeat(3, 36px);
  justify-content: center;
  gap: 6px 12px;
}

.keypad span {
  border-radius: 50%;
  background: #eef1f6;
  font-size: 15px;
  line-height: 36px;
  text-align: center;
}

.tick {
  display: grid;
  place-items: center;
  width: 64px;
  height: 64px;
  margin: 24px auto 4px;
  border-radius: 50%;
  background: #0b8457;
  color: white;
  font-size: 30px;
}

.filler i { display: block; height: 8px; margin: 9px 0; border-radius: 4px; background: #e5e9f1 }
.filler i:last-child { width: 60% }

@keyframes arrive { from { opacity: 0; scale: 0.96 } }
@keyframes drop { from { opacity: 0; translate: 0 -14px } }
@keyframes press { from { opacity: 0; scale: 1.6 } 60% { opacity: 1; scale: 1.2 } 90% { scale: 0.8 } }
@keyframes shake { 25% { rotate: -1.2deg } 70% { rotate: 1.2deg } }

@media (prefers-reduced-motion: reduce) {
  .stage *, .stage ::after { animation: none !important }
}
