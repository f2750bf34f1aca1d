// Chairs After Closing, a game about stretching a chair's legs to meet an uneven floor.
import ./stage { Stage }

view Page() {
  <main class="cafe dark">
    <header><h1>"Chairs After Closing"</h1></header>
    <div class="stage"><Stage/></div>
  </main>
}
