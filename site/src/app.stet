import icons { Icon }
import ./caption { Caption }
import ./chalkboard { Chalkboard }
import ./game
import ./line { Line }
import ./picker { Picker }
import ./result { ResultCard }
import ./scene { Scene }
import ./town { Town }

view Page() {
  var is_picking = false

  <div class="market light">
    <Town class="town"/>
    <header>
      <h1>"The Tomato Pyramid"</h1>
      <nav>
        <button on.click={@is_picking = true}>
          <Icon name={icons.store}/><span>"Stalls"</span>
        </button>
      </nav>
    </header>
    <main>
      <div class="line"><Line/></div>
      <div class="stage">
        <div class="caption"><Caption/></div>
        <Scene key={game.puzzle.id}/>
      </div>
      <div class="board"><Chalkboard/></div>
    </main>
    if game.stall.is_finished() { <ResultCard on.browse={@is_picking = true}/> }
    if @is_picking { <Picker on.close={@is_picking = false}/> }
  </div>
}
