import widgets/dialog
import widgets/tabs
import widgets/tooltips
import ./art/lettering { Lettering }
import ./game
import ./rules/mischief { Mischief }
import ./rules/progress { Progress }
import ./rules/week { Week, nights }
import ./views/building { Building }
import ./views/desk { Desk, PinButton }
import ./views/magnifier { Magnifier, put_away }
import ./views/meeting { AccuseButton, Meeting }
import ./views/morning { Morning }
import ./views/neighbors { Neighbors }
import ./views/noticeboard { Noticeboard }
import ./views/restart { RestartButton }
import ./views/reveal { Reveal }
import ./views/stamps { MischiefList }

// A move can't be undone, so nothing but its own button makes one.
claim never uses game.pin except [PinButton]
claim never uses game.accuse except [AccuseButton]

// Playing a night ahead would bring the next clue, so only the saved moves are played.
claim never uses Week.play except [Progress.week]

type Section = story | noticeboard | neighbors | mischief

var section = Section.story

view Page() {
  <div class="page light" class.daylight={game.stage == :morning}>
    <header class="masthead">
      <h1 aria-label="Signed, a Neighbor">
        <Lettering text="Signed, a Neighbor" pen={:fountain}/>
      </h1>
      <Building/>
    </header>
    <main class="panel" id="panel" tabindex="-1">
      <div class="toolbar">
        <tabs.Tabs
          id="sections"
          aria-label="Sections"
          items={Section.all}
          selected={@section}
          on.select={@section = value}
        >
          view label(item) { {title(item)} }
        </tabs.Tabs>
        <RestartButton/>
      </div>
      <tabs.Panel id="sections">
        match @section {
          :story => <Story/>
          :noticeboard => <Noticeboard/>
          :neighbors => <Neighbors/>
          :mischief => <MischiefList/>
        }
      </tabs.Panel>
    </main>
    <Magnifier/>
    <dialog.ConfirmDialog/>
    <tooltips.Tooltips/>
  </div>
}

fn title(item: Section) -> Text {
  match item {
    :story => if game.week.is_over() and game.stage != :morning {
      "Meeting"
    } else {
      "Night {game.night} of {nights}"
    }
    :noticeboard => "Noticeboard"
    :neighbors => "Neighbors"
    :mischief => "Mischief {game.mischief.size}/{Mischief.all.size}"
  }
}

view Story() {
  match game.stage {
    :night => <Desk/>
    :morning => <Morning/>
    :meeting => <Meeting/>
    :reveal => if game.solution is some(solution) { <Reveal solution={solution}/> }
  }
}

live scene = (game.night, game.stage)
var scene_on_show = @scene

// Each scene replaces the button that led to it, so the player is taken to the top of the new one.
// Another tab can change the scene too, even while a note is open here.
task turn_the_page {
  restart on @scene

  if @scene_on_show == @scene { return }
  @scene_on_show = @scene
  @section = :story
  put_away()
  Window.focus("panel")
  Window.scroll_to("panel")
}
