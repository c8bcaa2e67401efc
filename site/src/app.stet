import ./stage { Stage }

view Page() {
  <main class="game dark">
    <Stage/>
  </main>
}
