.plate { display: block; flex: none; aspect-ratio: 1; border-radius: 50%; }
.ruined { filter: url(#burnt); }

/* A gradient stops working if its element isn't displayed, so this is only made tiny. */
.paints { position: absolute; width: 0; height: 0; }

/* Fine gilding would vanish from a small sample, so there its strokes keep their full width. */
.sample :is([data-motif=scrolls], [data-motif=lines]) :global(*) { vector-effect: non-scaling-stroke; }
