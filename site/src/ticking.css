/* A link covers the whole row, so the box has to be above that, with room beside it for a thumb. */
.tick { position: relative; z-index: 2; display: inline-grid; margin-block: -.75rem; padding-block: .75rem; padding-inline-end: .5rem; vertical-align: top }
@media (pointer: coarse) { .tick { padding-inline-end: 1.25rem } }

.tick-bar { justify-content: space-between }
.tick-bar label { padding-block: .6rem }
