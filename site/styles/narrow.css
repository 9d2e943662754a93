/* On a phone everything is in one column, with the buttons close under the drawing. Nothing above
   them changes its height, so they stay under the finger. */
@media (max-width: 900px) {
  .page { padding: 0 14px 20px; overflow-x: clip }
  .masthead { gap: 4px 8px }
  .masthead h1 { font-size: 1.3rem }
  .gallery { order: 1; width: 100% }
  .portrait { flex: 1; width: auto; min-width: 0; padding-inline: 0 }
  .portrait .likeness { max-width: 60px }

  main { display: flex; flex-direction: column; gap: 12px }
  aside, .tank { display: contents }
  .introduction { order: -4 }
  .introduction h2 { font-size: 1.7rem }
  .introduction .plate { display: none }
  .stage, .caption { order: -3 }
  .tools { order: -2 }
  .tools button { min-height: 44px }
  .trace, .lesson { order: -1 }

  .stage { width: calc(100% + 28px); max-width: none; max-height: 75dvh; margin: 0 -14px }
  .caption { display: grid; align-content: center; height: 4.2em; margin: -8px 0 0; font-size: 0.95rem; line-height: 1.35 }
  .help-columns { grid-template-columns: 1fr }
  .trace { gap: 4px; padding-inline: 12px }
}

/* The drawing is less than half size here, so its lettering is made larger. */
@media (max-width: 560px) {
  .chamber text { font-size: 28px }
  .rank > * { scale: 1.45 }
  .stage .labels text { font-size: 27px }
}
