/* Its middle is on the crank's hub. */
.crank-grip { position: absolute; inset: 67% 0 3% 81.2%; cursor: grab; touch-action: none }
.crank-grip:active { cursor: grabbing }
