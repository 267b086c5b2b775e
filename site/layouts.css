/* Every layout that goes by the window's size. A sheet uses one as `@variant small-sea { … }`,
   which the build turns into its media query. Several can apply at once. In a big window the panel
   is to the left of the sea, the scores are in a row above it, and the zoom buttons and the remark
   lie on it. */

/* The panel and the dialogs go by pixels, since these layouts are for the screens of phones and
   small laptops. If a large font makes one too tall, it scrolls. */

/* The panel goes below the sea. */
@custom-variant upright-phone (@media (width < 760px) and (orientation: portrait));

/* The panel stays beside the sea, but is narrower. */
@custom-variant sideways-phone (@media (width < 760px) and (orientation: landscape));

/* The panel has room for the clean filters' heading in their row. */
@custom-variant wider-than-phone (@media (width >= 760px));

/* The lamp drops its heading and its counts, and each slider's name goes beside it. */
@custom-variant compact-lamp (@media (width < 760px) or (height < 620px));

/* The opening screen has smaller words, so that its buttons show without scrolling. */
@custom-variant compact-welcome (@media (width < 760px) or (height < 500px));

/* The panel tightens, to show all three sliders and the gulp button, or both opening buttons. */
@custom-variant smallest-phone (@media (height < 370px) or ((width < 760px) and (height < 700px)));

/* The results tighten, to fit without scrolling. */
@custom-variant short-dialog (@media (height < 700px));

/* They tighten again on a phone that's on its side, and so does the help. */
@custom-variant shortest-dialog (@media (height < 450px));

/* The sea's side goes by the browser's font, so these widths are in rem. The sea and the scores get
   the width that the panel leaves, and can't scroll. A larger font widens both the panel and their
   own words, so they run out of room in a wider window. At the usual 16px, the widths are 1280px,
   1000px and 900px. Under a height of 500px is a phone on its side. */

/* The scores' row has no room for the depth, which gets a line of its own. */
@custom-variant depth-above-scores (@media (width < 80rem) or (height < 500px));

/* The remark is smaller, and moves to the corner across from the zoom buttons. */
@custom-variant narrow-sea (@media (width < 62.5rem));

/* Nothing lies on the sea. All the buttons go in a rail beside it, and the remark goes below it. */
@custom-variant small-sea (@media (width < 56.25rem) or (height < 500px));
