import icons { Icon }
import router
import widgets/dialog
import widgets/menus
import widgets/toasts
import widgets/tooltips
import ./audio/speaker { BrowserSpeaker, Speaker }
import ./state/commands
import ./state/losses
import ./state/player
import ./state/selection
import ./state/sharing
import ./state/studio
import ./views/fitting { FittingPanel }
import ./views/grid_scroller { GridScroller }
import ./views/help { HelpButton }
import ./views/legend { Legend }
import ./views/link_question { LinkQuestion }
import ./views/readings { Readings }
import ./views/skyline { Skyline }
import ./views/song_strip { SongStrip }
import ./views/step_grid { StepGrid }
import ./views/street_card { StreetCard, StreetMenu }
import ./views/toolbox { Toolbox }
import ./views/transport { Transport }
import ./views/underground { Underground }

with Speaker = BrowserSpeaker {}

// No button or key, even one that's added later, starts a street over without asking.
claim before studio.start_over() { dialog.confirm returned true }

task open_links {
  restart on router.fragment()

  sharing.open_link(router.fragment())
}

task report_losses {
  restart on losses.found

  losses.report()
}

view Page() {
  <div class="organ dark" class.playing={player.is_playing} on.keydown={commands.hear(event)}>
    <header>
      <h1>"Hydrant Street Organ"</h1>
      <Transport/>
      <div class="row end"><UndoButtons/><HelpButton/><StreetMenu/><ShareMenu/></div>
    </header>
    <main>
      <section class="street" aria-label="Street and pipes">
        <div class="scroller"><div class="scene"><Skyline/><Underground/></div></div>
        <Toolbox/>
      </section>
      <section class="notes" aria-label="Details">
        if selection.site is some(site) and studio.music.score.at(site) is some(outlet) {
          <FittingPanel key={site} outlet={outlet}/>
        } else {
          <StreetCard/>
        }
      </section>
      <section class="score" aria-label="Step grid">
        if not studio.street.is_job() { <SongStrip/> }
        <GridScroller><StepGrid/></GridScroller>
        <Legend/>
      </section>
      <section class="readings" aria-label="Readings"><Readings/></section>
    </main>
    <LinkQuestion/>
    <dialog.ConfirmDialog/>
    <toasts.ToastList/>
    <tooltips.Tooltips/>
  </div>
}

view UndoButtons() {
  <button
    class="ghost icon"
    aria-label="Undo"
    data-tip="Undo"
    disabled={not studio.can_undo}
    on.click={studio.undo()}
  >
    <Icon name={icons.undo_2}/>
  </button>
  <button
    class="ghost icon"
    aria-label="Redo"
    data-tip="Redo"
    disabled={not studio.can_redo}
    on.click={studio.redo()}
  >
    <Icon name={icons.redo_2}/>
  </button>
}

view ShareMenu() {
  <menus.Menu>
    view label() { <Icon name={icons.share_2}/>"Share" }
    <menus.MenuItem on.click={sharing.copy_link()}>"Copy a link"</menus.MenuItem>
    <menus.MenuItem on.click={sharing.download_recording()}>"Download a recording"</menus.MenuItem>
  </menus.Menu>
}
