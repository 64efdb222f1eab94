import widgets/tabs
import widgets/tooltips
import ./art/lettering { Lettering }
import ./game
import ./rules/mischief { Mischief }
import ./rules/week { nights }
import ./views/building { Building }
import ./views/desk { Desk }
import ./views/magnifier { Magnifier }
import ./views/meeting { Meeting }
import ./views/morning { Morning }
import ./views/neighbors { Neighbors }
import ./views/noticeboard { Noticeboard }
import ./views/reveal { Reveal }
import ./views/stamps { MischiefList }

type Section = story | noticeboard | neighbors | mischief

var section = Section.story

view Page() {
  <div class="page light" class.daylight={game.stage == :morning}>
    <header class="masthead">
      <h1 aria-label="Signed, a Neighbor">
        <Lettering text="Signed, a Neighbor" pen={:fountain}/>
      </h1>
      <Building/>
    </header>
    <main class="panel" id="panel" tabindex="-1">
      <tabs.Tabs
        id="sections"
        aria-label="Sections"
        items={Section.all}
        selected={@section}
        on.select={@section = value}
      >
        view label(item) { {title(item)} }
      </tabs.Tabs>
      <tabs.Panel id="sections">
        match @section {
          :story => <Story/>
          :noticeboard => <Noticeboard/>
          :neighbors => <Neighbors/>
          :mischief => <MischiefList/>
        }
      </tabs.Panel>
    </main>
    <Magnifier/>
    <tooltips.Tooltips/>
  </div>
}

fn title(item: Section) -> Text {
  match item {
    :story => if game.week.is_over() and game.stage != :morning {
      "Meeting"
    } else {
      "Night {game.night} of {nights}"
    }
    :noticeboard => "Noticeboard"
    :neighbors => "Neighbors"
    :mischief => "Mischief {game.mischief.size}/{Mischief.all.size}"
  }
}

view Story() {
  match game.stage {
    :night => <Desk/>
    :morning => <Morning/>
    :meeting => <Meeting/>
    :reveal => if game.accusation is some(person) { <Reveal accusation={person}/> }
  }
}

var stage_on_show = game.stage

// Each stage replaces the button that led to it, so the reader is taken to the top of the new one.
task turn_the_page {
  restart on game.stage

  if @stage_on_show == game.stage { return }
  @stage_on_show = game.stage
  @section = :story
  Window.focus("panel")
  Window.scroll_to("panel")
}
