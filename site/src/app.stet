import ./stage { Stage }

view Page() {
  <main class="game dark">
    <h1>"Draw the Cushion"</h1>
    <Stage/>
  </main>
}
