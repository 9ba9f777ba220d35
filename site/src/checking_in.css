/* A link covers the whole card, so its button has to be above that. */
.tonight button { position: relative; z-index: 2; height: auto; min-height: 2.75rem; white-space: normal }
