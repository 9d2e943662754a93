/* The frame of the page. */
.page {
  display: grid;
  grid-template: auto minmax(0, 1fr) / minmax(0, 1fr);
  min-height: 100dvh;
  padding: 0 28px 16px;
  background: radial-gradient(ellipse 70% 75% at 38% 48%, oklch(26% 0.05 var(--hue)), var(--sea));
  color: var(--ink);
}

.masthead { display: flex; flex-wrap: wrap; align-items: center; gap: 8px 24px; padding: 8px 0 }
.masthead h1 { margin: 0 auto 0 0; font-size: 1.6rem; font-weight: 400; letter-spacing: 0 }
.masthead h1 i { color: var(--flesh) }

.gallery { display: flex; gap: 2px }
.portrait { display: grid; justify-items: center; gap: 2px; width: 60px; padding: 5px 4px; border: 1px solid transparent; border-radius: 10px }
.portrait:hover { background: #ffffff12 }
.portrait[aria-current="true"] { border-color: #ffffff4d; background: #ffffff12 }
.portrait .likeness { width: 100%; height: auto }
.portrait-awards { display: flex; gap: 1px }
.portrait-awards .award { width: 10px; height: 10px }

/* An award lights up after a pause, when the move that won it has been shown. */
.award { color: #ffffff66; fill: transparent }
.award.won { color: var(--blood); fill: var(--blood); transition: color 0.4s 0.6s, fill 0.4s 0.6s }

main { display: grid; grid-template-columns: minmax(0, 1fr) 320px; gap: 32px; width: 100%; max-width: 1560px; margin: 0 auto }

/* The drawing's place depends only on the window, and not on the caption or the trace, so that a
   chamber never moves from under the pointer. Its room is what's left by the masthead, the trace
   and two lines of caption, or three in a narrower window. A margin's 100% is the drawing's
   width. */
.tank { --room: calc(100dvh - 240px); display: grid; align-content: start; min-width: 0 }
.stage { width: 100%; max-height: max(var(--room), 320px); margin-top: max(0px, (var(--room) - 100% * 640 / 900) / 2); overflow: visible }
@media (900px < width < 1100px) { .tank { --room: calc(100dvh - 263px) } }
@media (width > 900px) { :root { scrollbar-gutter: stable; background: var(--sea) } }

.settings { display: flex; gap: 2px }
.settings svg { width: 22px; height: 22px }

.help { width: min(780px, 100vw - 24px); max-width: none }
.help h2 { font: 400 1.8rem var(--font-heading); outline: none }
.help-columns { display: grid; grid-template-columns: 1fr 220px; gap: 16px 36px; align-items: start }
.help ul { display: grid; gap: 10px; margin: 0; padding: 0; font-size: 0.95rem; list-style: none }
.help li b { color: var(--gold) }
