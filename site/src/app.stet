import ./stage { Stage }

view Page() {
  <div class="app light">
    <header><h1>"A Starfish Grows Back"</h1></header>
    <main>
      <Stage/>
    </main>
  </div>
}
