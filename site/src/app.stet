import ./scene { Scene }

view Page() {
  <div class="market light">
    <header><h1>"The Tomato Pyramid"</h1></header>
    <main>
      <div class="stage"><Scene/></div>
    </main>
  </div>
}
