/* A link covers the whole card, so its button has to be above that. */
.named button { position: relative; z-index: 2; height: auto; min-height: 2.75rem; white-space: normal }
.due-night .stack { --gap: .5rem }
