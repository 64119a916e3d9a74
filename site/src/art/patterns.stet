// The prints on the four papers, which tell them apart without color. The page draws these once,
// and the classes in style.css fill shapes with them.
pub view Patterns() {
  <svg class="patterns" aria-hidden="true">
    <defs>
      <pattern id="paper-red" width="8" height="8" patternUnits="userSpaceOnUse">
        <rect class="red" width="8" height="8"/>
        <path class="line" d="M-2 2l4-4M0 8l8-8M6 10l4-4"/>
      </pattern>
      <pattern id="paper-green" width="6" height="6" patternUnits="userSpaceOnUse">
        <rect class="green" width="6" height="6"/>
        <circle class="dot" cx="1.5" cy="1.5" r="0.9"/>
        <circle class="dot" cx="4.5" cy="4.5" r="0.9"/>
      </pattern>
      <pattern id="paper-blue" width="8" height="5" patternUnits="userSpaceOnUse">
        <rect class="blue" width="8" height="5"/>
        <path class="line thin" d="M0 2.5q2-2.5 4 0t4 0"/>
      </pattern>
      <pattern id="paper-gold" width="6" height="6" patternUnits="userSpaceOnUse">
        <rect class="gold" width="6" height="6"/>
        <path class="check" d="M0 0h3v6h3v-3h-6z"/>
      </pattern>
      <pattern id="squares" x="30" y="30" width="60" height="60" patternUnits="userSpaceOnUse">
        <rect class="square" x="2" y="2" width="56" height="56" rx="7"/>
      </pattern>
    </defs>
  </svg>
}
