/* The caption under the drawing. Its height never changes during a game, so that what's under it
   stays put. It's the greater of two heights.

   The first is that of the creature's longest wording, which the caption holds unseen. That's the
   one that counts when the wording takes more lines than usual, as it does in a larger font. */
.caption { display: grid; align-content: center; margin: 4px 0; text-align: center; font-size: 1.05rem; line-height: 1.35 }
.caption::before { content: attr(data-longest); visibility: hidden }
.caption::before, .caption span { grid-area: 1 / 1; align-self: center }

/* The second is the room that the layout gives it: two lines, or three in a narrower window. That
   counts when the wording takes fewer, and keeps the height the same from creature to creature. */
.caption { min-height: 2.7em }
@media (900px < width < 1100px) { .caption { min-height: 4.05em } }
@media (max-width: 900px) { .caption { min-height: 4.2em; font-size: 0.95rem } }

/* On the smallest phones the longest verdict takes a fourth line, so that's squeezed into the room
   for three. Only here does the room win. The range is empty for a font of 18px or more. */
@media (20em <= width < 360px) { .caption { height: 4.2em; line-height: 1.15 } }

/* On a phone, this halves the column's 8px gap under the drawing. For each pixel that the font is
   over 16, the gap widens by one, so that larger words don't crowd the creature. */
@media (max-width: 900px) { .caption { margin: max(-4px, 1rem - 20px) 0 0 } }
