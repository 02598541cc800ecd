import ../rules/dive { Stars }

pub view StarRow(stars: Stars) {
  <span class="stars" role="img" aria-label="{stars} of 3 stars">
    <span class="won">{"★".repeat(stars)}</span>{"☆".repeat(3 - stars)}
  </span>
}
