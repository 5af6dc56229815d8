import browser
import icons { Icon }
import router
import widgets/dialog
import widgets/toasts
import widgets/tooltips
import ./commands
import ./doors
import ./friends
import ./keeper
import ./my_rooms
import ./other_tabs  // Its tasks run only if it is imported.
import ./playback
import ./presses/anchor
import ./sharing { BrowserCopier, Copier }
import ./sound
import ./views/board { Board }
import ./views/goals { Challenge, Goals, Onward, Record }
import ./views/help { Help }
import ./views/link_notice { LinkNotice }
import ./views/room_list { MakeRoom }
import ./views/receipt { Receipt, Verdict }
import ./views/replay_bar { ReplayBar }
import ./views/rooms { RoomPicker }
import ./views/tools { EditingBar, Tools }
import ./views/uncopied_link { UncopiedLink }
import ./views/workbench { BuildSwitch, Palette, Settings }

with Copier = BrowserCopier {}

// A room goes only once the keeper has said so.
claim before my_rooms.delete(_) { dialog.confirm returned true }

// After a reload the router holds the page where it was, which on a phone may be far below the
// board. Only a move of its own makes it let go.
task open_at_the_top {
  _ = await Window.next_frame()
  if window.scroll_y > 0.0 { router.push("/") }
}

view Page() {
  <div
    class="page dark"
    style.min-height="{anchor.least_page_height}px"
    on.keydown={commands.key_down(event)}
  >
    <header>
      <h1>"Two Baits " <small>"for a"</small> " Griffin"</h1>
      <RoomPicker/>
      <SoundSwitch/>
      <Help/>
    </header>
    <main class.returning={doors.is_returning}>
      <div class="stage">
        <Board/>
        <div class="under-board">
          if playback.replay is some(replay) { <ReplayBar replay={replay}/> } else { <EditingBar/> }
        </div>
      </div>
      <aside class="stack">
        <hgroup><h2>{keeper.level.title}</h2><p>{keeper.level.story}</p></hgroup>
        <div class="controls">
          if friends.record is some(theirs) { <Challenge baits={theirs.baits.size}/> }
          if friends.has_trails or friends.is_visiting { <LinkNotice/> }
          <div class="main-buttons">
            if not keeper.is_building { <MainButton/> }
            if keeper.can_build { <BuildSwitch/> }
          </div>
          if keeper.is_building { <Palette/> } else if playback.replay is none { <Tools/> }
        </div>
        if keeper.is_building { <Settings/> }
        if playback.replay is some(replay) {
          <Receipt bill={replay.bill_at(playback.step)}/>
          <Verdict replay={replay}/>
          if playback.stars > 0 {
            <Goals title="This walk" stars={playback.stars} laid={replay.walk.plan.baits.size}/>
            if keeper.place is :palace(index) { <Onward from={index}/> } else { <Record/> }
          }
        } else {
          <Goals title="Your best" stars={keeper.best_stars} laid={keeper.plan.baits.size}/>
        }
        <div class="row room-actions">
          if keeper.made is not none { <ShareRoom/> }<MakeRoom/>
        </div>
      </aside>
    </main>
    if sharing.uncopied is some(link) { <UncopiedLink link={link}/> }
    <dialog.ConfirmDialog/>
    <toasts.ToastList/>
    <tooltips.Tooltips/>
  </div>
}

// One button goes both ways, so that it keeps the focus.
view MainButton() {
  <button class="go" class.primary={playback.replay is none} on.click={playback.release_or_close()}>
    if playback.replay is none {
      <Icon name={icons.paw_print}/>"Release the griffin"
    } else {
      <Icon name={icons.pencil}/>"Back to the trails"
    }
  </button>
}

view ShareRoom() {
  if keeper.lacks_record {
    <p>"To share this room, get the griffin to bed with your own trails, and break nothing."</p>
  } else {
    <button on.click={sharing.share_room()}><Icon name={icons.link}/>"Share this room"</button>
  }
}

view SoundSwitch() {
  <button
    class="ghost icon"
    aria-label="Sound"
    data-tip="Sound"
    aria-pressed={sound.is_on}
    on.click={sound.switch()}
  >
    <Icon name={if sound.is_on { icons.volume_2 } else { icons.volume_x }}/>
  </button>
}
