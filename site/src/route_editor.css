.stop { display: grid; grid-template-columns: 1fr 6rem auto auto; gap: .5rem; align-items: baseline }
.stop input { width: 100% }
.stop button { align-self: start }
.at-risk p { margin: 0 }
