section { display: flex; flex-direction: column; align-self: stretch }

.readout { display: grid; flex: 1; gap: 0.45rem; align-content: start; padding: 0.7rem 0.9rem 0.2rem }
.tips { display: grid; gap: 0.35rem; margin: 0; padding-left: 1.2rem }
.tips li { margin: 0 }
