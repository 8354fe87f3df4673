// A Gap in the Dawn: a forest chorus that rearranges itself around the player.
import ./views/stage { Stage }

view Page() {
  <main class="forest dark">
    <header><h1>"A Gap in the Dawn"</h1></header>
    <Stage/>
  </main>
}
