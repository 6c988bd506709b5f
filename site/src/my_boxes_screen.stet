// A sender's own boxes.
import icons { Icon }
import ../../src/my_boxes { MyBox }
import ./layout { Shell }

view MyBoxesScreen() at "/my-boxes" in Shell {
  live overview = await Server.my_boxes.overview()

  <title>"My boxes"</title>
  <h1>"My boxes"</h1>
  if @overview.boxes.is_empty() {
    <div class="empty">
      <Icon name={icons.gift}/>
      <p>
        "No boxes yet. When you drop one off, give us {@overview.email} and it will appear here."
      </p>
    </div>
  }
  <div class="box-cards">
    for box in @overview.boxes { <BoxCard box={box}/> }
  </div>
}

view BoxCard(box: MyBox) {
  <article class="card stack box-card">
    <hgroup><h3>"For {box.recipient}"</h3><p>"{box.destination} · {box.code}"</p></hgroup>
  </article>
}
