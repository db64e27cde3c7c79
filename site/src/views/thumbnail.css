.thumbnail { display: block; width: 100%; background: #faf7ea }
.thumbnail :global(g.band) { animation: none }
