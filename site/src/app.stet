import ./bowls { Bowl }
import ./station { Station }

view Page() {
  <main class="dark">
    <header>
      <hgroup>
        <h1>"Bowls Mended With Gold"</h1>
      </hgroup>
    </header>
    <div class="stations">
      for bowl in Bowl.all { <Station bowl={bowl}/> }
    </div>
  </main>
}
