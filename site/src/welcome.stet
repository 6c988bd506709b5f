// What a visitor sees first.
import ./layout { Brand }
import ./sign_in { SignInForm }

pub view Welcome() {
  <main class="welcome">
    <div class="pitch dark">
      <Brand/>
      <hgroup>
        <h1>"If your box is held up, you'll be the first to know."</h1>
        <p>
          "Follow your gift boxes home to the Philippines, from pallet to container to ship. We only write when a delay touches one of yours."
        </p>
      </hgroup>
      <ShipAtSea/>
    </div>
    <div class="door"><SignInForm/></div>
  </main>
}

const container_colors: [Literal] = ["#ce1126", "#d9b98a", "#0f9488", "#f4f1ea", "#e8762c"]

view ShipAtSea() {
  <svg viewBox="0 0 600 220" aria-hidden="true">
    <circle cx="480" cy="150" r="78" fill="#f5b301"/>
    for position in 0..15 {
      (column, row) = (position % 6 + position / 12, position / 6)
      <rect
        x={172 + 40 * column}
        y={124 - 22 * row}
        width="38"
        height="20"
        rx="2"
        fill={container_colors[(position * 2 + row) % container_colors.size]}
      />
    }
    <path d="M122 146V74h38v72zM132 74V58h12v16z" fill="#f4f1ea"/>
    <path d="M128 84h26v8h-26zM100 146h360l-34 50H118z" fill="#081c42"/>
    <path d="M0 186q37-16 75 0t75 0 75 0 75 0 75 0 75 0 75 0 75 0v34H0z" fill="#2a63c9"/>
    <path d="M0 204q50-14 100 0t100 0 100 0 100 0 100 0 100 0v16H0z" fill="#4b84e3"/>
  </svg>
}
