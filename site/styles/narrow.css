/* On a phone everything is in one column, with the buttons close under the drawing. Nothing above
   them changes its height, so they stay under the finger. */
@media (max-width: 900px) {
  .page { padding: 0 14px 20px; overflow-x: clip }
  .masthead { gap: 4px 8px }
  .masthead h1 { font-size: 1.3rem }
  .gallery { order: 1; width: 100% }
  .portrait { flex: 1; width: auto; min-width: 0; padding-inline: 0 }
  .portrait .likeness { max-width: 60px }

  main { display: flex; flex-direction: column; gap: 8px }
  aside, .tank { display: contents }
  aside { --encore-height: max(44px, 2.75rem) }
  .introduction { order: -5 }
  .introduction h2 { font-size: 1.7rem }
  .introduction .plate { display: none }
  .stage, .caption { order: -4 }
  .tools { order: -3 }
  .trace { order: -2 }
  .tools button, .encore button, .awards button { min-height: 44px }
  .steps { margin-top: 0 }
  .encore { order: -2; height: var(--encore-height) }
  .lesson { order: -1 }

  /* Pressing an award brings Beat in above it, so room is left for that. */
  aside:has(.awards button:enabled):not(:has(.encore)) .lesson { margin-top: calc(var(--encore-height) + 8px) }

  .stage { width: calc(100% + 28px); max-width: none; max-height: 75dvh; margin: 0 -14px }
  .help-columns { grid-template-columns: 1fr }
  .trace { padding-inline: 10px }
}

/* The drawing is less than half size here, so its lettering is made larger. */
@media (max-width: 560px) {
  .chamber text { font-size: 28px }
  .rank > * { scale: 1.45 }
  .stage .labels text { font-size: 27px }
}

/* This lets the count, par and the place share one line. */
@media (width < 390px) {
  .trace p { font-size: 0.78rem }
  .trace .count { column-gap: 6px }
  .trace .count b { font-size: 1rem }
}
