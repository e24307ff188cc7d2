@import "stet/look";

@palette { color: #8a63c4 }

:root {
  --radius: 12px;
  --font-sans: ui-rounded, "Trebuchet MS", Arial, sans-serif;
  --night: #221432;
  --panel: #35224b;
  --raised: #4a3266;
  --gold: #ffcf3f;
  --cream: #fff6e6;
  --lilac: #cdb9e8;
  background: var(--night);
}

body {
  min-height: 100dvh;
  background: radial-gradient(ellipse at 40% 0, #40235c, var(--night) 70%);
}

/* The room is as large as it can be while all of it fits in the window. */
.party {
  --side: 340px;
  --board: max(440px, (100dvh - 160px) * 784 / 636);
  max-width: calc(var(--board) + var(--side) + 52px);
  margin: 0 auto;
  padding: 0 16px 12px;
  background: none;
  color: var(--cream);
}

.party > header {
  display: flex;
  align-items: center;
  gap: 4px;
  height: 72px;
}

h1 {
  margin: 0 auto 0 0;
  font-size: 1.8rem;
  font-weight: 700;
  white-space: nowrap;
}

h1 span {
  color: var(--gold);
  font-style: italic;
  text-shadow: 0 0 18px #ffcf3f88;
}

main {
  display: grid;
  grid-template: "stage goal" auto "stage controls" 1fr / minmax(0, 1fr) var(--side);
  gap: 12px 20px;
}

button { border-color: transparent; background: var(--raised); color: var(--cream); font-weight: 700; }
button.ghost { background: none; }
button:not(.spot):enabled:hover { background: #5f4282; }
button.primary { background: var(--gold); color: var(--night); }
button.primary:enabled:hover { background: #ffe07d; }
button[aria-pressed="true"] { box-shadow: 0 0 0 2px var(--gold); }
button.unseen { visibility: hidden; }

canvas { display: block; width: 100%; }

.stage { grid-area: stage; }
.board { position: relative; }
#room { aspect-ratio: 784 / 636; border-radius: 18px; box-shadow: 0 12px 40px #0007; }

.spot {
  all: unset;
  position: absolute;
  aspect-ratio: 1;
  border-radius: 18%;
  cursor: pointer;
}

.spot.taken { cursor: grab; touch-action: none; }
.spot:focus-visible { outline: 3px solid white; outline-offset: -3px; }
.workshop .spot:focus-visible { outline-color: var(--night); }

#status { min-height: 3em; color: var(--cream); margin: 14px 0 0; font-size: 1.1rem; text-align: center; }

.panel { padding: 16px; border-radius: 18px; background: var(--panel); }
.panel h2 { margin: 0; font-size: 1.4rem; font-weight: 700; }
.panel :is(p, dl, dd) { margin: 0; }
.panel :is(dt, small) { color: var(--lilac); font-size: 0.875rem; font-weight: 400; }

.goal {
  grid-area: goal;
  display: grid;
  grid-template: "name name" "portrait score" "tip tip" / 140px 1fr;
  align-items: center;
  gap: 12px 18px;
}

.goal hgroup { grid-area: name; }
.goal, #status { overflow-wrap: anywhere; }
.goal hgroup p { color: var(--gold); font-size: 0.875rem; font-weight: 700; }
#portrait { grid-area: portrait; aspect-ratio: 1; border-radius: 14px; background: #fbecd2; }
.score { grid-area: score; display: flex; flex-direction: column; gap: 8px; }
.score > div { display: block; }
.score > div:last-child, .goal hgroup p { flex: none; }
.score dd { font-size: 1.9rem; font-weight: 700; line-height: 1.15; }
.tip { grid-area: tip; font-size: 0.95rem; line-height: 1.4; }

.controls { grid-area: controls; display: flex; flex-direction: column; gap: 12px; }
.controls button { min-height: 42px; touch-action: manipulation; }

.buttons { display: flex; gap: 6px; }
.buttons button { flex: 1; padding-inline: 6px; white-space: nowrap; }
.workshop .buttons { flex-wrap: wrap; }
.workshop .buttons button { flex: auto; }

#cloths {
  aspect-ratio: 308 / 128;
  margin-bottom: 8px;
  border-radius: 14px;
  cursor: grab;
  touch-action: none;
}

#cloths:active { cursor: grabbing; }

.ledger { display: flex; justify-content: space-between; gap: 4px; margin: 0; padding-block: 10px; }
.ledger > div { display: block; text-align: center; }
.ledger dd { font-size: 1.1rem; font-weight: 700; }

.stars { display: inline-flex; gap: 0.1em; color: #7d649c; }
.stars svg { display: block; width: 1em; height: 1em; }
.stars .earned svg { color: var(--gold); fill: var(--gold); }

.victory { display: grid; gap: 12px; padding-top: 24px; text-align: center; }
.victory .stars { justify-self: center; font-size: 3rem; }

@media (prefers-reduced-motion: no-preference) {
  .victory .earned { animation: pop 0.5s cubic-bezier(0.3, 1.8, 0.6, 1) backwards; }
  .victory .earned:nth-child(2) { animation-delay: 0.15s; }
  .victory .earned:nth-child(3) { animation-delay: 0.3s; }
}

@keyframes pop { from { scale: 0; rotate: -90deg; } }

.details { grid-area: goal; display: grid; grid-template-columns: minmax(0, 1fr) 76px; align-items: end; gap: 8px 12px; }
.party label { min-width: 0; margin: 0; gap: 2px; color: var(--lilac); font-size: 0.875rem; font-weight: 400; }

.party :is(input, select) {
  width: 100%;
  min-width: 0;
  min-height: 40px;
  background-color: var(--night);
  color: var(--cream);
  font-size: 1rem;
  font-weight: 700;
}

.standing { border-radius: 20px; background: var(--raised); color: var(--cream); font-weight: 700; line-height: 40px; text-align: center; }
.standing.finished { background: var(--gold); color: var(--night); }

.tools { display: grid; grid-template-columns: repeat(4, minmax(0, 1fr)); gap: 6px; }

.party .tool {
  position: relative;
  display: flex;
  flex-direction: column;
  align-items: center;
  gap: 0;
  min-height: 0;
  padding: 3px;
  border-radius: 12px;
  background: var(--raised);
  color: var(--cream);
  font-size: 0.75rem;
  font-weight: 700;
  white-space: nowrap;
  touch-action: manipulation;
}

.party .tool:has(:checked) { background: var(--gold); color: var(--night); }
.tool:has(:focus-visible) { outline: 3px solid white; }
.tools input[type="radio"] { position: absolute; inset: 0; width: 100%; height: 100%; margin: 0; opacity: 0; cursor: pointer; }
.tools canvas { aspect-ratio: 132 / 96; border-radius: 9px; background: #fbecd2; }
.tools svg { flex: 1; width: 40%; height: auto; }

.party .balloon-charge { display: grid; grid-column: 1 / -1; grid-template-columns: 1fr 76px; align-items: center; }

dialog { background: var(--panel); color: var(--cream); }
dialog header { display: flex; align-items: center; justify-content: space-between; }
dialog h2 { margin: 0; font-size: 1.4rem; font-weight: 700; }

.link-dialog { width: min(480px, 100vw - 24px); max-width: none; overflow-wrap: anywhere; }
.link-dialog button { width: 100%; min-height: 42px; }

dialog.confirm { overflow-wrap: anywhere; }
dialog:is(.confirm, .link-dialog) p { margin-top: 8px; color: var(--cream); }
button.danger { background: #c62f3b; }
button.danger:enabled:hover { background: #dc3440; }

.help { width: min(800px, 100vw - 24px); max-width: none; }
.help p { color: var(--cream); }
.help h3 { margin: 0; color: var(--gold); font-size: 1rem; }

.help .shortcuts {
  display: grid;
  grid-template-columns: repeat(auto-fill, minmax(160px, 1fr));
  margin-top: 8px;
}

.help .shortcuts > div {
  flex-direction: row-reverse;
  align-items: center;
  justify-content: flex-end;
  gap: 10px;
  padding: 4px 0;
  border: 0;
}

.help .shortcut kbd {
  min-width: 30px;
  padding: 3px 6px;
  border-radius: 6px;
  background: var(--raised);
  color: var(--cream);
  font-size: 1rem;
  text-align: center;
}

.rules { display: grid; grid-template-columns: repeat(auto-fill, minmax(210px, 1fr)); gap: 10px; }
.rules > div { padding: 12px; border-radius: 12px; background: var(--raised); }
.rules p { margin: 4px 0 0; }

/* It hangs from the top, so that the tabs stay put as lists of different lengths are shown. */
.rooms {
  --top: max(16px, 50dvh - 390px);
  width: min(1040px, 100vw - 24px);
  max-width: none;
  max-height: calc(100dvh - var(--top) - 16px);
  margin-top: var(--top);
}

.rooms .toolbar { display: flex; flex-wrap: wrap; justify-content: space-between; gap: 8px 24px; }
.rooms [role="tablist"] { gap: 0; }
.rooms [role="tab"] { padding-inline: 8px; border-radius: 8px 8px 0 0; background: none; color: var(--lilac); }
.rooms [role="tab"][aria-selected="true"] { border-bottom-color: var(--gold); color: var(--gold); }
.rooms .toolbar .buttons button { min-height: 42px; padding-inline: 12px; }
.rooms .prompt { color: var(--gold); font-weight: 700; text-align: center; }
.rooms .empty { color: var(--lilac); }

.rooms ol {
  display: grid;
  grid-template-columns: repeat(auto-fill, minmax(150px, 1fr));
  gap: 8px;
  padding: 0;
  list-style: none;
}

.rooms li { display: flex; flex-direction: column; gap: 4px; min-width: 0; margin: 0; }
.rooms li .buttons { gap: 4px; }
.rooms li .buttons button { min-height: 40px; font-size: 0.8rem; }
.room-card { flex: 1; flex-direction: column; gap: 6px; width: 100%; height: auto; padding: 6px 6px 10px; }
.rooms .buttons .delete:not(:only-child) { flex: 0 0 44px; }
.rooms [aria-current="true"] { box-shadow: 0 0 0 2px var(--gold); }
.rooms canvas { aspect-ratio: 784 / 636; border-radius: 8px; }
.rooms .name { font-size: 0.75rem; white-space: normal; overflow-wrap: anywhere; }
.rooms .par { color: var(--gold); font-size: 0.875rem; }

/* A phone has a smaller score and palette, whichever way up it is. */
@media (max-width: 800px), (orientation: landscape) and (max-width: 1000px) and (max-height: 500px) {
  .score { flex-direction: row; gap: 20px; }
  .score dd { font-size: 1.15rem; }
  .tools { grid-template-columns: repeat(auto-fill, minmax(52px, 1fr)); gap: 4px; }
  .party .tool { padding: 2px; font-size: 0.65rem; }
  .party .balloon-charge { grid-column: span 2; grid-template-columns: 1fr; gap: 0; font-size: 0.65rem; }
}

@media (max-width: 800px) {
  .party { max-width: 620px; padding: 0 10px 16px; }
  .party > header { height: 52px; }
  h1 { font-size: 1.2rem; }
  main { grid-template: "goal" "stage" "controls" / minmax(0, 1fr); gap: 8px; }
  .panel { padding: 10px 12px; }
  .panel h2 { font-size: 1.1rem; }
  .goal { grid-template: "portrait name" "portrait score" "tip tip" / 84px 1fr; gap: 4px 12px; }
  .tip { font-size: 0.875rem; }
  #cloths { max-width: 280px; margin-inline: auto; }
  #status { margin-top: 8px; font-size: 0.9rem; }
  /* The buttons are below the message, so it always has the three lines that the longest needs. */
  .workshop #status { height: 3.9em; line-height: 1.3; overflow-y: auto; }
  .details { gap: 4px 10px; }
}

/* A touch screen's larger letters would push the last tab off a narrow phone. */
@media (max-width: 380px) {
  .rooms [role="tab"] { font-size: 0.875rem; }
}

/* On a phone that's on its side, the room and its message have the whole height, and stay put while
   the column beside them scrolls. */
@media (orientation: landscape) and (max-width: 1000px) and (max-height: 500px) {
  .party {
    --board: calc((100svh - 60px) * 784 / 636);
    display: grid;
    grid-template: "stage header" auto "stage goal" auto "stage controls" 1fr / minmax(0, var(--board)) minmax(284px, 1fr);
    gap: 0 10px;
    max-width: calc(var(--board) + 460px);
    padding: 0 8px;
  }

  .party > header { grid-area: header; height: 44px; }
  .party > header .wide-only { display: none; }
  h1 { font-size: 1rem; }
  main { display: contents; }
  .stage { position: sticky; top: 0; align-self: start; padding-top: 8px; }
  #room { border-radius: 12px; }
  #status { min-height: 0; margin-top: 6px; font-size: 0.875rem; line-height: 1.3; }
  .workshop #status { height: auto; }
  .panel { padding: 6px 8px; border-radius: 12px; }
  .panel h2 { font-size: 1rem; }
  .panel :is(dt, small), .goal hgroup p, .tip { font-size: 0.8rem; line-height: 1.25; }
  .goal { grid-template: "name name" "portrait score" "tip tip" / 44px 1fr; gap: 2px 12px; }
  .goal hgroup { display: flex; flex-direction: row; align-items: baseline; gap: 8px; }
  #portrait { border-radius: 8px; }
  .controls { gap: 6px; padding-block: 6px; }
  .controls button { font-size: 0.875rem; }
  #cloths { max-width: 72svh; margin: 0 auto 6px; }
  .victory { gap: 4px; }
  .victory .stars { font-size: 1.75rem; }
  .details { gap: 2px 6px; }
  .details label { font-size: 0.75rem; }
}

/* On most of those, the names, the goal and the par fit on one line. */
@media (orientation: landscape) and (min-width: 740px) and (max-width: 1000px) and (max-height: 500px) {
  .details { grid-template-columns: minmax(0, 1fr) minmax(0, 1fr) 64px 52px; }
  .standing { order: 1; font-size: 0.8rem; }
}
