section { display: flex; flex-direction: column; align-self: stretch }

.readout { display: flex; flex: 1; flex-direction: column; gap: 0.35rem; padding: 0.55rem 0.9rem 0 }
.tips { display: grid; gap: 0.3rem; margin: 0; padding-left: 1.2rem }
.tips li { margin: 0 }
