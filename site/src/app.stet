// Chairs After Closing, a game about stretching a chair's legs to meet an uneven floor.
import ./controls { Controls, HoldArea, press_key }
import ./game
import ./report { Report, Tally }
import ./stage { Stage }

view Page() {
  <main
    class="cafe dark"
    on.keydown={if event.key == " " { press_key(event) }}
    on.keyup={game.release(:key(event.key))}
  >
    <header><h1>"Chairs After Closing"</h1></header>
    <div class="stage">
      <HoldArea class="hold-area"><Stage/></HoldArea>
    </div>
    <footer><Report/><Controls/><Tally/></footer>
  </main>
}
