// The page.
import ./stage { Stage }

view Page() {
  <main class="lab dark">
    <Stage/>
  </main>
}
