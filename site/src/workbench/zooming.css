h3 { margin: 0 0 6px; font-size: 1.1rem; }
ul { margin: 0 0 14px; padding-left: 1.2em; }
