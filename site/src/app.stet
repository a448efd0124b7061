import ./mice { Mouse }
import ./portrait { Portrait }

view Page() {
  <main class="dark">
    <h1>"Who Bells the Cat"</h1>
    <div class="row">
      for mouse in Mouse.all {
        <figure style.width="12rem"><Portrait mouse={mouse}/><h2>{mouse.title}</h2></figure>
      }
    </div>
  </main>
}
