.scenery {
  position: absolute;
  inset: 0;
  z-index: -1;
  overflow: hidden;
  background: linear-gradient(var(--sky), var(--haze) 70%);
}

.at-easter { --sky: #bfe3f0; --haze: #f6f6df; --far: #bcd9a0; --near: #9cc97e; --leaves: #f7cdd8 }
.at-may { --sky: #a3d8f4; --haze: #eaf7ef; --far: #a9d596; --near: #8bc473; --leaves: #6fb06a }
.at-midsummer { --sky: #86cdf2; --haze: #fff3c2; --far: #c5d382; --near: #a3c463; --leaves: #58994f }
.at-harvest { --sky: #f7c99b; --haze: #fdf0cf; --far: #e4c477; --near: #c3bb6b; --leaves: #d9803f }
.at-christmas { --sky: #a9b7e0; --haze: #f5e0e6; --far: #dde6f4; --near: #f8fbff; --leaves: #7fa59c }

.village { position: absolute; bottom: 0; width: 100%; height: max(26rem, 31.25vw) }
.far { fill: var(--far) }
.near { fill: var(--near) }
.leaves { fill: var(--leaves) }
.trunk { fill: #9a7a5c }
.stone { fill: #d8cdb8 }
.slate { fill: #8e94a3 }

.bunting { position: absolute; top: 0; width: 100%; height: 40px; overflow: visible }
.bunting path { fill: var(--family); stroke: var(--ink); stroke-width: 1.2; stroke-linejoin: round }
