import widgets/tooltips
import ./burrow { Burrow }
import ./panel { Panel }
import ./session

view Page() {
  <main class="dark">
    <div class="scene">
      <h1>"Who Bells the Cat"</h1>
      <Burrow game={session.current} has_begun={session.has_begun}/>
    </div>
    <Panel/>
    <tooltips.Tooltips/>
  </main>
}
