// Drawings of hooves.

// The two claws of a cow's foot, from below.
pub view HoofPrint() {
  <svg class="hoof-print" viewBox="0 0 24 24" aria-hidden="true" fill="currentColor">
    <path d="M10.2 2C6.5 3.5 3 9.5 3 16c0 3.6 1.7 6 4.2 6 2.4 0 3.8-1.9 3.8-4.6 0-2.6-1.2-4.6-1.2-7.9 0-2.5 1.9-7.9.4-7.5z"/>
    <path d="M13.8 2C17.5 3.5 21 9.5 21 16c0 3.6-1.7 6-4.2 6-2.4 0-3.8-1.9-3.8-4.6 0-2.6 1.2-4.6 1.2-7.9 0-2.5-1.9-7.9-.4-7.5z"/>
  </svg>
}
