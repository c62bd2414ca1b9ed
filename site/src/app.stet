import ./stage { Stage }

view Page() {
  <main class="game dark">
    <header>
      <h1>"Back to the Tent"</h1>
    </header>
    <div class="stage"><Stage/></div>
  </main>
}
