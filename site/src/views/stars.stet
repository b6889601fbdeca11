pub view Stars(count: Int) {
  <span class="stars" role="img" aria-label="{count} of 3 stars">
    for place in 1..=3 {
      <svg viewBox="0 0 24 24" class.earned={place <= count} aria-hidden="true">
        <path d="M12 2.5l3 6.2 6.7 1-4.9 4.7 1.2 6.7-6-3.2-6 3.2 1.2-6.7L2.3 9.7l6.7-1z"/>
      </svg>
    }
  </span>
}
