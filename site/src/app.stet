import ./art/lettering { Lettering }
import ./game
import ./views/building { Building }
import ./views/desk { Desk }
import ./views/magnifier { Magnifier }
import ./views/morning { Morning }

view Page() {
  <div class="page light" class.daylight={game.stage == :morning}>
    <header class="masthead">
      <h1 aria-label="Signed, a Neighbor">
        <Lettering text="Signed, a Neighbor" pen={:fountain}/>
      </h1>
      <Building/>
    </header>
    <main class="panel">
      if game.stage == :night { <Desk/> } else { <Morning/> }
    </main>
    <Magnifier/>
  </div>
}
