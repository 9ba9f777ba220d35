.report:empty { position: absolute }
.report { display: grid; gap: .5rem }
.report p:not(:first-child) { margin-top: .25rem }
