import ./bark_view { Bark }
import ./game
import ./trunk_view { TurningTrunk }
import ./words

view Page() {
  <div class="page dark" class.solved={game.current?.is_solved() == true}>
    <TurningTrunk key={game.tree.id()} tree={game.tree}/>
    <main>
      <h1>"Shelves Around the Trunk"</h1>
      <h2>{game.tree.title()}</h2>
      <div class="table">
        if game.current is some(play) {
          <Bark key={play.tree.id()} play={play}/>
        } else {
          <p class="growing" role="status">"Growing the fungi…"</p>
        }
      </div>
      <p class="message" role="status">
        if game.current is some(play) {
          if play.is_solved() {
            "Every shelf has found its width."
          } else {
            {words.commentary(play) else ""}
          }
        }
      </p>
    </main>
  </div>
}
