.plate { display: block; flex: none; aspect-ratio: 1; border-radius: 50%; }
.ruined { filter: url(#burnt); }

/* A gradient stops working if its element isn't displayed, so this is only made tiny. */
.paints { position: absolute; width: 0; height: 0; }
