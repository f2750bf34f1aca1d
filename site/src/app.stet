// Chairs After Closing, a game about stretching a chair's legs to meet an uneven floor.
import ./cards { Ending, Opening }
import ./controls { Controls, HoldArea }
import ./copier { BrowserCopier, Copier }
import ./game
import ./header { Header }
import ./keys
import ./presses
import ./report { Report, Tally }
import ./stage { Stage }

with Copier = BrowserCopier {}

view Page() {
  <main
    class="cafe dark"
    on.mount={presses.watch()}
    on.keydown={keys.press(event)}
    on.keyup={keys.lift(event)}
  >
    <Header/>
    <div class="stage">
      if game.is_opening {
        <div class="over"><Opening key={game.climb.night.id}/></div>
      }
      if game.is_over { <div class="over"><Ending/></div> }
      <HoldArea class="picture"><Stage/></HoldArea>
    </div>
    <footer><Report/><Controls/><Tally/></footer>
  </main>
}
