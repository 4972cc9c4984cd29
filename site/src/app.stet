import ./bark_view { Bark }
import ./game

view Page() {
  <div class="page dark">
    <main>
      <h1>"Shelves Around the Trunk"</h1>
      <h2>{game.tree.title()}</h2>
      <div class="table">
        if game.current is some(play) {
          <Bark key={play.tree.id()} play={play}/>
        } else {
          <p class="growing" role="status">"Growing the fungi…"</p>
        }
      </div>
      <p role="status">
        if game.current?.is_solved() == true { "Every shelf has found its width." }
      </p>
    </main>
  </div>
}
