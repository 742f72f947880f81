/* The shapes of window that the page lays itself out for. Any sheet can use one, as in
   `@variant compact { … }`, which the build turns into that media query.
   An em is the browser's font size, so 35em is usually 560px. */

/* Too narrow for two rows of full-sized cards side by side. */
@custom-variant narrow (@media (width < 860px));

/* Too narrow or too short for the full-sized table. A compact window is upright or sideways. */
@custom-variant compact (@media (width < 860px) or (height <= 500px));

/* Compact, with the rival's row above yours. */
@custom-variant upright (@media ((width < 860px) and (height > 500px)) or ((width < 35em) and (height <= 500px)));

/* Compact, with the rows side by side, as on a phone that's on its side. */
@custom-variant sideways (@media (width >= 35em) and (height <= 500px));

/* Upright, with enough height for the bar to stay in view over the table. */
@custom-variant narrow-and-tall (@media (width < 860px) and (height > 500px));

/* No room for words on the buttons along the top. */
@custom-variant phone (@media (width < 620px));

/* No room for the usual padding in the bar or the summary. */
@custom-variant small-phone (@media (width < 400px));

/* The text is large for the window, as a font size of 20 is at 390px. */
@custom-variant large-text (@media (width < 20em));
