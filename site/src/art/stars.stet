// Three stars, of which some are lit.
pub view Stars(count: Int, ...svg) {
  <svg viewBox="0 0 72 24" role="img" aria-label="{count} of 3 stars" ...>
    for i in 0..3 {
      <g transform="translate({24 * i})">
        <path
          class.earned={i < count}
          d="M12 2.5l2.9 6l6.6 .9l-4.8 4.6l1.2 6.6l-5.9 -3.2l-5.9 3.2l1.2 -6.6l-4.8 -4.6l6.6 -.9z"
        />
      </g>
    }
  </svg>
}
