.showcase { display: grid; justify-items: end; margin: 0; }
.showcase > svg { width: 100%; }
