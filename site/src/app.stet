// Chairs After Closing, a game about stretching a chair's legs to meet an uneven floor.
import ./cards { Ending, Opening }
import ./controls { Controls, HoldArea, focus_big_button, press_key, press_number }
import ./copier { BrowserCopier, Copier }
import ./game
import ./header { Header }
import ./presses
import ./report { Report, Tally }
import ./stage { Stage }

with Copier = BrowserCopier {}

view Page() {
  <main
    class="cafe dark"
    on.mount={presses.watch()}
    on.keydown={if event.key == " " { press_space(event) } else { press_number(event) }}
    on.keyup={game.release(:key(event.key))}
  >
    <Header/>
    <div class="stage">
      if game.is_opening {
        <div class="over"><Opening key={game.climb.night.day}/></div>
      }
      if game.is_over { <div class="over"><Ending/></div> }
      <HoldArea class="picture"><Stage/></HoldArea>
    </div>
    <footer><Report/><Controls/><Tally/></footer>
  </main>
}

// Space plays wherever the focus is, until the night is over and it's needed for the card's
// buttons.
fn press_space(event: KeyEvent) {
  if game.is_over { return }

  // The page may scroll to the button as a night starts, but not after that.
  if game.is_opening { Window.focus("hold") } else { focus_big_button() }
  press_key(event)
}
