import icons { Icon }
import widgets/dialog
import widgets/toasts
import ./arrival { Arrival }
import ./caption { Caption }
import ./chalkboard { Chalkboard }
import ./game
import ./help { Help }
import ./keys
import ./line { Line }
import ./maker { Maker }
import ./picker { Picker }
import ./result { ResultCard }
import ./scene { Scene }
import ./sound
import ./town { Town }

type Panel = picker | help | maker

view Page() {
  var panel: Panel? = none
  live is_covered = @panel is not none or arrival.is_showing

  task make_way_for_a_link {
    run while arrival.is_showing

    @panel = none
  }

  <div class="market light" on.keydown={keys.press(event)}>
    <Town class="town"/>
    <header>
      <h1>"The Tomato Pyramid"</h1>
      <nav>
        <button on.click={@panel = :picker}>
          <Icon name={icons.store}/><span>"Stalls"</span>
        </button>
        <button on.click={@panel = :help}>
          <Icon name={icons.book_open}/><span>"How to play"</span>
        </button>
        <button aria-pressed={sound.is_on} on.click={sound.toggle()}>
          <Icon name={if sound.is_on { icons.volume_2 } else { icons.volume_x }}/>
          <span>"Sound"</span>
        </button>
      </nav>
    </header>
    <main>
      <div class="line"><Line/></div>
      <div class="stage">
        <div class="caption"><Caption/></div>
        <Scene key={game.puzzle.id}/>
      </div>
      <div class="board"><Chalkboard/></div>
    </main>
    <toasts.ToastList/>
    <dialog.ConfirmDialog/>
    if game.stall.is_finished() {
      <ResultCard must_wait={@is_covered} on.browse={@panel = :picker}/>
    }
    if @panel == :picker {
      <Picker on.close={@panel = none} on.make={@panel = :maker}/>
    }
    if @panel == :maker { <Maker on.close={@panel = none}/> }
    if @panel == :help { <Help on.close={@panel = none}/> }
    if arrival.is_showing { <Arrival/> }
  </div>
}
