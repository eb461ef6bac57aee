import ./views/stage { Stage }

view Page() {
  <div class="studio">
    <header>
      <hgroup>
        <h1>"A Portrait in Words"</h1>
        <p>"Heavy letters make shadows. Thin ones make light."</p>
      </hgroup>
    </header>
    <main>
      <Stage/>
    </main>
  </div>
}
