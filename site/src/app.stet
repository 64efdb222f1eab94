import widgets/tabs
import ./art/lettering { Lettering }
import ./game
import ./rules/week { nights }
import ./views/building { Building }
import ./views/desk { Desk }
import ./views/magnifier { Magnifier }
import ./views/morning { Morning }
import ./views/neighbors { Neighbors }
import ./views/noticeboard { Noticeboard }

type Section = story | noticeboard | neighbors

var section = Section.story

view Page() {
  <div class="page light" class.daylight={game.stage == :morning}>
    <header class="masthead">
      <h1 aria-label="Signed, a Neighbor">
        <Lettering text="Signed, a Neighbor" pen={:fountain}/>
      </h1>
      <Building/>
    </header>
    <main class="panel" id="panel" tabindex="-1">
      <tabs.Tabs
        id="sections"
        aria-label="Sections"
        items={Section.all}
        selected={@section}
        on.select={@section = value}
      >
        view label(item) { {title(item)} }
      </tabs.Tabs>
      <tabs.Panel id="sections">
        match @section {
          :story => <Story/>
          :noticeboard => <Noticeboard/>
          :neighbors => <Neighbors/>
        }
      </tabs.Panel>
    </main>
    <Magnifier/>
  </div>
}

fn title(item: Section) -> Text {
  match item {
    :story => if game.week.is_over() and game.stage != :morning {
      "Meeting"
    } else {
      "Night {game.night} of {nights}"
    }
    :noticeboard => "Noticeboard"
    :neighbors => "Neighbors"
  }
}

view Story() {
  if game.stage == :night { <Desk/> } else { <Morning/> }
}

var stage_on_show = game.stage

// Each stage replaces the button that led to it, so the reader is taken to the top of the new one.
task turn_the_page {
  restart on game.stage

  if @stage_on_show == game.stage { return }
  @stage_on_show = game.stage
  @section = :story
  Window.focus("panel")
  Window.scroll_to("panel")
}
