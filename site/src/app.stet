import ./caption { Caption }
import ./chalkboard { Chalkboard }
import ./line { Line }
import ./scene { Scene }
import ./town { Town }

view Page() {
  <div class="market light">
    <Town class="town"/>
    <header><h1>"The Tomato Pyramid"</h1></header>
    <main>
      <div class="line"><Line/></div>
      <div class="stage">
        <div class="caption"><Caption/></div>
        <Scene/>
      </div>
      <div class="board"><Chalkboard/></div>
    </main>
  </div>
}
