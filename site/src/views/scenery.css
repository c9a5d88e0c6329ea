.landscape {
  --sky: light-dark(#ffd9b8, #1c1b3a);
  --horizon: light-dark(#fff1d6, #4a3050);
  position: absolute;
  width: 100%;
  height: 100%;
  background: linear-gradient(var(--sky), var(--horizon) 45%);
}

.sun { fill: light-dark(#ffb64d, #f3e3b5) }
.far { fill: light-dark(#cfdcb8, #25393c) }
.near { fill: light-dark(#e6edcf, #1c2c2b) }
.leaves { fill: light-dark(#8db583, #3b6152) }
.trunk { stroke: light-dark(#527a55, #14211f); stroke-width: 2; stroke-linecap: round }

.house, .flag { display: block; width: clamp(2.25rem, 5vw, 3.25rem) }
.wall { fill: light-dark(#fffdf9, #8f8578) }
.roof { fill: #8a4b38 }
.door { fill: var(--walk) }
.flag { fill: var(--turn) }
