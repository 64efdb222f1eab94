import ./art/faces { Portrait }
import ./art/lettering { Lettering }
import ./art/sheet { Sheet }
import ./rules/notices { notices }

view Page() {
  <main class="flow">
    <h1 aria-label="Signed, a Neighbor"><Lettering text="Signed, a Neighbor" pen={:fountain}/></h1>
    <div class="columns">
      for index, note in notices key index {
        <div>
          <Sheet note={note}/>
          if note.signature is some(person) { <Portrait person={person}/> }
        </div>
      }
    </div>
  </main>
}
