// The two pictures of the dome, side by side.
import ../drawing/scenery
import ../drawing/shapes
import ../state/analysis
import ../state/layout
import ../state/viewer
import ./dome { Dome }

// While the pictures are pinned, the element round them keeps their room in the page.
pub view Stage() {
  <div style.height={if layout.pin is some(pin) { "{pin.height}px" } else { "auto" }}>
    <Pictures/>
  </div>
}

view Pictures() {
  <div
    class="stage"
    class.pinned={layout.pin is not none}
    style.left="{layout.pin?.x else 0.0}px"
    style.top="{layout.pin?.y else 0.0}px"
    style.width={if layout.pin is some(pin) { "{pin.width}px" } else { "auto" }}
  >
    <section class="panel">
      <header><h2>"Projection frame"</h2><small>"Fisheye"</small></header>
      <Dome id="fisheye" lens={:fisheye} label="The path in the projection frame"><Compass/></Dome>
    </section>
    <section class="panel">
      <header>
        <h2>"From seat {viewer.seat.name()}"</h2>
        <label>
          <input
            type="checkbox"
            role="switch"
            checked={viewer.is_following}
            on.change={viewer.follow(checked)}
          />
          "Follow the title"
        </label>
      </header>
      <Dome id="seat-view" lens={viewer.seat_lens} label="The path from the seat"><People/></Dome>
    </section>
  </div>
}

view Compass() {
  <g class="compass">
    <text x="240" y="473">"FRONT"</text>
    <text x="240" y="16">"BACK"</text>
    <text transform="translate(16 240) rotate(-90)">"LEFT"</text>
    <text transform="translate(464 240) rotate(90)">"RIGHT"</text>
  </g>
}

view People() {
  <linearGradient id="skylight" x2="0" y2="1">
    <stop stop-color="#1d2850"/>
    <stop offset="0.9" stop-color="#04060d"/>
  </linearGradient>
  for i, head in scenery.heads(viewer.seat_lens, analysis.theater, viewer.seat) key i {
    <g
      class="person"
      transform="translate({shapes.coordinates(head.center)}) rotate({head.lean}) scale({head.radius})"
    >
      <rect x="-2.2" y="0.9" width="4.4" height="4" rx="1.5"/>
      <ellipse rx="0.9" ry="1.1"/>
    </g>
  }
}
