.kind-pods { --crop: #8b5fc7 }
.kind-leaves { --crop: #3d9478 }
.kind-roots { --crop: #dd7a2a }
.kind-fruit { --crop: #d2493f }
.kind-flowers { --crop: #d9a011 }

.emblem {
  display: grid;
  flex: none;
  place-items: center;
  width: var(--emblem-size, 3rem);
  aspect-ratio: 1;
  border-radius: 30%;
  color: var(--crop);
  background: color-mix(in oklab, var(--crop) 16%, var(--card));
}
.emblem :global(svg) { width: 58%; height: 58% }

.plant { flex: none; width: var(--plant-size, 5rem); height: auto; stroke-linecap: round }
.sky { fill: color-mix(in oklab, var(--crop) 15%, var(--card)) }
.soil { fill: #7a5638 }
.seed { fill: #f1dcae }
.stake { stroke: #b68c5a; stroke-width: 2.5 }
.rain { stroke: #6aa9d6; stroke-width: 2.2 }
.root { stroke: #e8d3ab; stroke-width: 1.5 }
.stem { stroke: #4b8b3b; stroke-width: 2.8 }
.leaf { fill: #63a94c }
.petal { fill: var(--crop) }
.heart { fill: #5b3d22 }
.unreached { filter: grayscale(1) }
.unreached > :not(.sky) { opacity: 0.3 }
