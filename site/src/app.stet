import ./views/stage { Stage }
import ./views/transport { Transport }

view Page() {
  <div class="app dark">
    <header class="masthead"><h1>"Paths Across the Dome"</h1></header>
    <main>
      <Stage/>
      <Transport/>
    </main>
  </div>
}
