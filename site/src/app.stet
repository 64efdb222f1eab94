import ./art/sheet { Sheet }
import ./rules/notices { notices }

view Page() {
  <main class="flow">
    <h1>"Signed, a Neighbor"</h1>
    <div class="columns">
      for index, note in notices key index { <Sheet note={note}/> }
    </div>
  </main>
}
